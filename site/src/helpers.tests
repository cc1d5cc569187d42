import shading { Vec2, vec2 }
import ./chart { Chart }
import ./floor_plan
import ./furniture { Kind, Piece }
import ./grid { Area, Side, Tile }
import ./homes
import ./house { House }
import ./luck { Luck }
import ./mouse { Mood, Mouse }
import ./world { World, longest_step, stock }

pub const kitchen_box = Piece { kind: :box, left: 38, top: 30 }

// Sets down the kitchen box, and returns its number.
pub fn set_kitchen_box(edit world: World) -> Size {
  world.set_down_box(kitchen_box.left, kitchen_box.top) catch e { panic("it was refused: {e}") }
}

// All that there is to a mouse, in a form that can be compared.
pub fn states_of(mice: [Mouse]) -> List<Text> {
  mice.map(mouse => "{mouse.tag} {mouse.mood} {mouse.body.at} {mouse.home} {mouse.strands()}")
}

pub fn expect_same(a: World, b: World) {
  expect a.house == b.house and a.nests == b.nests and a.crumbs == b.crumbs
  expect states_of(a.mice) == states_of(b.mice) and a.last_taken == b.last_taken
}

pub fn numbers_of(world: World, is_wanted: fn(Mouse) -> Bool) -> List<Size> {
  List.filled_by(world.mice.size, number => Size(number)).filter(n => is_wanted(world.mice[n]))
}

pub fn half_a_minute_in() -> World {
  var world = World.at_nightfall()
  world.run_for(30)
  world
}

// Plays until 12 mice are resting in the kitchen box, and makes its hoard up to 30.
pub fn with_busy_box() -> (World, Size) {
  var world = half_a_minute_in()
  box = set_kitchen_box(edit world)
  while world.mice.count(mouse => mouse.mood == :resting and mouse.shelter == box) != 12
      or world.crumbs.is_carried_by(0) {
    world.step(longest_step)
  }

  stock(edit world, box, 30 - world.crumbs.hoards[box])
  (world, box)
}

pub fn house_with(pieces: [(Kind, Int, Int)]) -> House {
  House(pieces.map(((kind, left, top)) => Piece { kind, left, top }))
}

// The number of the first piece of this kind.
pub fn number_of(house: House, kind: Kind) -> Size {
  house.pieces.keys().first_where(number => house.pieces[number].kind == kind)
    else panic("the house has no {kind.label}")
}

// A newborn mouse, whose home is the first refuge of this kind.
pub fn mouse_from(house: House, home: Kind, seed: u32 = 1) -> Mouse {
  Mouse(house, number_of(house, home), seed)
}

// Whether the plan has this tile in a room or a doorway.
pub fn is_indoors(tile: Tile) -> Bool {
  floor_plan.rooms.any(room => room.has(tile)) or floor_plan.doorways.any(door => door.has(tile))
}

// A line that only grazes a wall may count either way.
pub type Line = clear | grazing | walled

// Tries the line against each tile of wall in the plan that's anywhere near it.
pub fn line_between(from: Vec2, to: Vec2) -> Line {
  (first, last) = (grid.tile_under(from.min(to) - 1), grid.tile_under(from.max(to) + 1))
  (left, top) = (grid.column_of(first), grid.row_of(first))
  (width, height) = (grid.column_of(last) - left + 1, grid.row_of(last) - top + 1)
  half = (to - from) / 2
  var line = Line.clear
  for tile in (Area { left, top, width, height }).tiles() {
    if is_indoors(tile) or floor_plan.pieces.any(piece => piece.covers(tile)) { continue }

    // How far the line stays from the tile's middle, by the measure in which its edge is 0.5 away.
    offset = grid.center_of(tile) - (from + half)
    gap = max(
      offset.cross(half).abs() / max(half.x.abs() + half.y.abs(), 0.0001),
      max(offset.x.abs() - half.x.abs(), offset.y.abs() - half.y.abs()),
    )
    if gap < 0.48 { return :walled }
    if gap < 0.52 { line = :grazing }
  }

  line
}

// A point that isn't in a wall or in solid furniture, within `reach` of another on each axis.
pub fn open_point_near(house: House, point: Vec2, reach: F32, edit luck: Luck) -> Vec2 {
  loop {
    near = point + vec2(luck.between(-reach, reach), luck.between(-reach, reach))
    if not house.is_solid(grid.tile_under(near)) { return near }
  }
}

// The chart of a mouse that has just arrived, and has felt where it is.
pub fn chart_at(house: House, column: Int, row: Int) -> Chart {
  here = grid.tile_at(column, row)
  var chart = Chart(here, middle_of(here))
  chart.feel_around(house)
  chart
}

// Takes some steps toward each side in turn, as far as the house allows.
pub fn walk(edit chart: Chart, house: House, legs: [(Side, Int)]) {
  for (side, steps) in legs {
    for _ in 0..steps {
      if chart.step(house, side, middle_of(grid.beside(chart.here, side))) {
        chart.feel_around(house)
      }
    }
  }
}

fn middle_of(tile: Tile) -> grid.Spot { grid.spot_at(grid.center_of(tile)) }

// A mouse from the first refuge, which has been put down here and knows nothing of the place.
pub fn mouse_at(house: House, at: Vec2, mood: Mood) -> Mouse {
  var mouse = Mouse(house, 0, 1)
  mouse.body.displace(at)
  (mouse.mood, mouse.is_hidden, mouse.wait) = (mood, false, 99)
  mouse
}

// Leads a mouse in a straight line, and leaves it sniffing there.
pub fn stroll(edit mouse: Mouse, house: House, heading: F32, tiles: Int) {
  (mouse.mood, mouse.is_hidden, mouse.body.heading) = (:sniffing, false, heading)
  for _ in 0..tiles * 4 { _ = mouse.body.walk(house, 0.25) }
}

// Leads a mouse straight to the middle of a tile, and leaves it sniffing there.
pub fn lead_to(edit mouse: Mouse, house: House, column: Int, row: Int) {
  goal = grid.center_of(grid.tile_at(column, row))
  (mouse.mood, mouse.is_hidden) = (:sniffing, false)
  for _ in 0..400 {
    way = goal - mouse.body.at
    mouse.body.shift(house, way.normalize_or_zero() * min(way.length(), 0.25))
  }
}

// Leaves a mouse to itself until it's in this mood, which mustn't take over two minutes.
pub fn live_until(edit mouse: Mouse, house: House, mood: Mood) {
  for _ in 0..120 * 30 {
    mouse.step(house, 1.0 / 30.0)
    if mouse.mood == mood { return }
  }

  expect mouse.mood == mood
}

// Leads a mouse from the kitchen box through the teapot, takes the box away, and lets the mouse run
// home to the bare floor.
pub fn find_box_gone(edit mouse: Mouse, edit house: House) {
  lead_to(edit mouse, house, 27, 26)
  lead_to(edit mouse, house, 32, 20)
  house.remove_box(mouse.home)
  homes.head_home(edit mouse)
  live_until(edit mouse, house, :fleeing)
  expect kitchen_box.covers(mouse.body.tile()) and mouse.has_lost_home()
}
