// Everything that's in the house. Nothing here draws, so it all runs in plain tests.
import math
import shading { Vec2, direction }
import ./crumbs { Crumbs }
import ./fear
import ./floor_plan
import ./foraging
import ./grid
import ./house { House }
import ./kitten { Kitten, thump_reach }
import ./luck { Luck }
import ./mouse { Mouse }
import ./nests
import ./strands { Strand }

pub type World {
  pub readonly house: House,
  pub readonly mice: List<Mouse>,
  pub readonly crumbs: Crumbs,
  pub readonly kitten: Kitten = Kitten(),
  pub readonly time: F64 = 0.0,
  luck: Luck,
  undrawn: List<Strand> = [],
}

pub fn World.new(mouse_count: Size, seed: u32) -> World {
  house = House()
  homes = nests.first_homes(mouse_count)
  mice = List.filled_by(mouse_count, k => Mouse(house, homes[k], seed +% u32.wrap(k)))
  World { house, mice, crumbs: Crumbs(mouse_count, floor_plan.refuge_count), luck: Luck(~seed) }
}

// The world that the page opens on. It has had a head start, so that there are buds to see.
pub fn World.at_nightfall() -> World {
  var world = World(2000, 1)
  world.run_for(30)
  world
}

// A step has to be short enough that no mouse runs a whole tile in it.
pub const longest_step: F32 = 1.0 / 15.0

pub fn World.step(edit self, seconds: F32) {
  require seconds <= longest_step

  @time += seconds
  reach = if @kitten.step(seconds) { thump_reach } else { @kitten.reach() }
  if @luck.chance(seconds / seconds_between_spills) { @spill() }
  for number, edit mouse in @mice {
    // The alarm spreads outward from the kitten.
    distance = (mouse.body.at - @kitten.at).length()
    if distance < reach { fear.startle(edit mouse, 0.1 + distance * 0.02) }

    mouse.step(@house, seconds)
    foraging.forage(edit mouse, number, @house, edit @crumbs)
    if not mouse.body.chart.has_needlework() { continue }
    for work in mouse.body.hand_over_needlework() {
      @undrawn.push(Strand.of(work.stitch, mouse.hue, work.is_unpicked))
    }
  }
}

// A crumb that falls on furniture rolls off it.
pub fn World.scatter(edit self, at: Vec2, count: Size, spread: F32) {
  for _ in 0..count {
    offset = direction(@luck.between(0, math.tau)) * @luck.around(spread)
    @crumbs.drop(@house.nearest_opening(grid.tile_under(at + offset)))
  }
}

const seconds_between_spills: F32 = 20

// Now and then a few crumbs fall from a table by themselves.
fn World.spill(edit self) {
  tables = @house.pieces.filter(piece => piece.kind is :tea_table | :dining_table)
  @scatter(tables[@luck.below(tables.size)].center(), 6, 9)
}

// The kitten can land on the furniture, but not on a wall.
pub fn World.pounce(edit self, at: Vec2) {
  tile = grid.tile_under(at)
  @kitten.pounce(
    if @house.is_wall(tile) { grid.center_of(@house.nearest_opening(tile)) } else { at }
  )
}

// Pushes a piece of furniture toward a corner. No mouse's chart changes until it meets the change.
pub fn World.push(edit self, piece: Size, left: Int, top: Int) {
  claim @mice.size == old @mice.size
  claim every i, mouse in @mice {
    identical(mouse.body.chart.stitches, (old @mice)[i].body.chart.stitches)
  }

  if not @house.push(piece, left, top) { return }
  for edit mouse in @mice { mouse.make_way(@house, piece) }
}

// What has been sewn and unpicked since this was last called.
pub fn World.take_new_strands(edit self) -> List<Strand> { replace(edit @undrawn, []) }

// All the thread that's on the floor, for a picture that has to start from nothing.
pub fn World.take_all_strands(edit self) -> List<Strand> {
  @undrawn.clear()
  @mice.flat_map(mouse => mouse.strands())
}

pub fn World.run_for(edit self, seconds: Int) {
  for _ in 0..seconds * 15 { @step(longest_step) }
}
