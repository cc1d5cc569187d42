// Everything that's in the house. Nothing here draws, so it all runs in plain tests.
import math
import shading { Vec2, direction }
import ./chart { is_newborn, is_one_stride }
import ./cloths { Cloths, copies_in_threads }
import ./colony
import ./crumbs { Crumbs }
import ./fear
import ./floor_plan
import ./foraging
import ./furniture { Piece }
import ./grid { Tile }
import ./house { House }
import ./kitten { Kitten, thump_reach }
import ./landing
import ./luck { Luck }
import ./mouse { Mouse }
import ./nests { Nest, Nests }
import ./strands { Sewing, Strand, copies_drawn }

// A box as it was when it was taken away.
pub data TakenBox { number: Size, piece: Piece, nest: Nest }

pub type World {
  pub readonly house: House,
  pub readonly mice: List<Mouse>,
  pub readonly nests: Nests = nests.first_nests(),
  pub readonly crumbs: Crumbs,
  pub readonly kitten: Kitten = Kitten(),
  pub readonly time: F64 = 0.0,
  pub readonly followed: Size? = none,
  pub readonly last_taken: TakenBox? = none,  // It's none once it has been put back.
  luck: Luck,
  cloths: Cloths,
}
  // The thread that the page is told to draw is exactly that of the mice that are in the house.
  claim @cloths.is_shown_true_to(@mice)
  claim @cloths.is_spare_true_to(@mice)
  claim every mouse in @mice { mouse.is_handed_over() }
  claim every pub method except [take_new_strands, take_all_strands] {
    identical(@cloths.on_shown, old @cloths.on_shown)
      and identical(@cloths.on_spare, old @cloths.on_spare)
  }
  // At every moment, a mouse in flight is on a shortest known way, and a lost one knows none.
  claim every mouse in @mice { fear.heeds_its_map(mouse) }
  // Only the passing of time changes a map. Nothing that the viewer does can.
  claim every pub method except [step, run_for] {
    @mice.size == old @mice.size and every i, mouse in @mice {
      identical(mouse.body.chart.stitches, (old @mice)[i].body.chart.stitches)
    }
  }
  // Nor can it move a mouse, except with the furniture.
  claim every pub method except [step, run_for, push] {
    every i, mouse in @mice {
      i < old @mice.size and mouse.body.tile() == (old @mice)[i].body.tile()
    }
  }
  // Nor can it end a fright.
  claim every pub method except [step, run_for] {
    every i, before in old @mice {
      if before.is_frightened() { i < @mice.size and @mice[i].is_frightened() }
    }
  }
  // The ledger has a mouth for each mouse, and is never started again.
  claim @crumbs.mouths.size == @mice.size
  claim every method {
    @crumbs.dropped >= old @crumbs.dropped and @crumbs.eaten >= old @crumbs.eaten
  }
  claim every pub method except [step, run_for, scatter, push, set_down_box, take_box, put_back] {
    identical(@crumbs, old @crumbs)
  }
  // No crumb that's counted as on the floor is under a piece, in a hole or in a wall.
  claim @crumbs.lie_on_bare_floor(@house)
  // No mouse rests, and no crumb is hoarded, in a box that isn't there. A pup starts out resting.
  claim every mouse in @mice { mouse.is_housed_in(@house) }
  claim every refuge, _ in @crumbs.hoards { @house.pieces.has(refuge) }
  claim @house.box_count() <= 8
  // The box that's waiting to be put back isn't in the house, and no new one can take its number.
  claim if @last_taken is some(box) {
    box.piece.kind == :box and not @house.pieces.has(box.number) and box.number < @house.next_number
  }
  // It waits unchanged, for however long.
  claim every method except [take_box, put_back] { identical(@last_taken, old @last_taken) }
  // No more crumbs can go back into it than spilled from it, and only mice can make them fewer.
  claim every method except [take_box] { @crumbs.spilled.sum() <= old @crumbs.spilled.sum() }
  claim every pub method except [step, run_for, take_box, put_back] {
    @crumbs.spilled.sum() == old @crumbs.spilled.sum()
  }

pub fn World.new(mouse_count: Size, seed: u32) -> World {
  house = House()
  var luck = Luck(seed), mice = List<Mouse>(), undrawn = List<Strand>()
  for count, home in nests.first_homes(mouse_count) {
    invariant mice.size == count
    invariant every piece: Strand {
      copies_drawn(undrawn, piece) == copies_in_threads(mice, piece)
    }

    var mouse = Mouse(house, home, luck.seed(), nest_hue: nests.at_nightfall[home].hue)
    mouse.hand_over(edit undrawn)
    mice.push(mouse)
  }

  crumbs = Crumbs(mouse_count, floor_plan.refuges_at_nightfall)
  World { house, mice, crumbs, luck, cloths: Cloths(undrawn) }
}

// The world that the page opens on. It has had a head start, so that there are buds to see.
pub fn World.at_nightfall() -> World {
  var world = World(2000, 1)
  world.run_for(50)
  world
}

// A step has to be short enough that no mouse runs a whole tile in it.
pub const longest_step: F32 = 1.0 / 15.0

pub fn World.step(edit self, seconds: F32) {
  require seconds <= longest_step
  claim identical(@house, old @house) and @mice.size == old @mice.size
  claim every i, mouse in @mice { @can_become((old @mice)[i], mouse, i) }

  @time += seconds
  if @luck.chance(seconds / seconds_between_table_crumbs) { @drop_table_crumbs() }
  for _, edit nest in @nests { nest.step(seconds, edit @luck) }
  colony.take_census(edit @nests, @mice)

  alarm = if @kitten.step(seconds) { Alarm.thump } else { :scent(@kitten.reach()) }
  for number in 0..@mice.size {
    // The mice before this one have had their turn, and the rest are untouched.
    invariant every i in 0..number { @can_become((old @mice)[i], @mice[i], i) }
    invariant every i in number..@mice.size { identical(@mice[i], (old @mice)[i]) }

    @step_mouse(number, alarm, seconds)
  }
}

// What one step can make of the mouse with this number.
spec fn World.can_become(self, before: Mouse, after: Mouse, number: Size) -> Bool {
  (is_one_stride(before.body.chart, after.body.chart, @house)
      and fear.keeps_to_its_route(before, after)
      and fear.is_calmed_only_by_shelter(before, after, @house))
    or (@followed != number and is_succeeded_by(before, after, @nests, @house))
}

// The mouse was inside its home, and had outstayed that nest's season. A pup has taken its place.
spec fn is_succeeded_by(mouse: Mouse, pup: Mouse, all: Nests, house: House) -> Bool {
  mouse.is_hidden
    and mouse.shelter == mouse.home
    and all.get(mouse.home) is some(nest)
    and mouse.seconds_in_home > nest.season_age + 1
    and pup.outings == 0
    and is_newborn(pup.body.chart, house)
}

// What there is to notice of the kitten. Her thump is heard through walls, but they stop her scent.
type Alarm = thump | scent(reach: F32)

// The nearest mice to the kitten are the first to bolt.
fn World.step_mouse(edit self, number: Size, alarm: Alarm, seconds: F32) {
  require number < @mice.size
  claim identical(@house, old @house)
    and identical(@nests, old @nests)
    and @followed == old @followed
  claim identical(@mice, (old @mice).with_item_at(number, @mice[number]))
  claim @can_become(old @mice[number], @mice[number], number)

  if @mice[number].wakes_within(seconds) { @wake(number) }
  spec woken = @mice[number]
  edit mouse = @mice[number]
  distance = (mouse.body.at - @kitten.at).length()
  is_alarmed = match alarm {
    :thump => distance < thump_reach
    :scent(reach) => distance < reach and mouse.body.can_smell(@house, @kitten.at)
  }

  if is_alarmed { fear.startle(edit mouse, 0.1 + distance * 0.02) }

  // Saying this on each side of the step makes the proof twice as quick.
  prove fear.heeds_its_map(mouse)
  mouse.step(@house, seconds)
  foraging.forage(edit mouse, number, @house, edit @crumbs)
  mouse.hand_over(edit @cloths.undrawn_of(number))

  prove fear.heeds_its_map(mouse)

  // Either it's the same mouse and has taken a stride, or it's a pup that has stayed where it is.
  prove is_one_stride(woken.body.chart, mouse.body.chart, @house)
  prove fear.keeps_to_its_route(woken, mouse)
  prove fear.is_calmed_only_by_shelter(woken, mouse, @house)

  // This is the pup's half.
  prove if woken.is_hidden and is_newborn(woken.body.chart, @house) {
    mouse.outings == woken.outings and is_newborn(mouse.body.chart, @house)
  }
}

fn World.wake(edit self, number: Size) {
  require number < @mice.size and @mice[number].is_hidden
  spec before = old @mice[number]
  claim identical(@house, old @house)
    and identical(@nests, old @nests)
    and @followed == old @followed
  claim identical(@mice, (old @mice).with_item_at(number, @mice[number]))
  claim (identical(@mice[number].body, before.body) and @mice[number].mood == before.mood)
    or (@followed != number
      and is_succeeded_by(before, @mice[number], @nests, @house)
      and @mice[number].is_hidden
      and @mice[number].mood == :resting)

  // A pup is only born where someone lives.
  claim @mice[number].home == before.shelter
    or (old @mice).any(mouse => mouse.home == @mice[number].home)

  edit mouse = @mice[number]
  if mouse.shelter != mouse.home {
    colony.consider_staying(edit mouse, @nests, @crumbs)
  } else if @followed != number and colony.decides_to_leave(edit mouse, @nests[mouse.home]) {
    edit undrawn = @cloths.undrawn_of(number)
    undrawn.append(strands.unpick_all(mouse.strands()))
    home = colony.birthplace(mouse.home, @nests, @mice, @crumbs, edit @luck)
    var pup = Mouse(@house, home, @luck.seed(), nest_hue: @nests[home].hue)
    pup.hand_over(edit undrawn)
    @mice[number] = pup
  }
}

// A crumb that falls on a piece or a hole rolls off it.
pub fn World.scatter(edit self, at: Vec2, count: Size, spread: F32) {
  claim @crumbs.dropped == old @crumbs.dropped + count
  claim @crumbs.floor.sum() == old @crumbs.floor.sum() + count

  for _ in 0..count {
    offset = direction(@luck.between(0, math.tau)) * @luck.around(spread)
    tile = landing.end_of_throw(@house, at, at + offset)
    @crumbs.drop(landing.place_for_crumb(@house, tile, thrown_from: grid.tile_under(at)))
  }
}

const seconds_between_table_crumbs: F32 = 20

// Now and then a few crumbs fall from a table by themselves.
fn World.drop_table_crumbs(edit self) {
  tables = @house.pieces.values().filter(piece => piece.kind is :tea_table | :dining_table)
  @scatter(tables[@luck.below(tables.size)].center(), 6, 9)
}

// The kitten can land on the furniture, but not on a wall.
pub fn World.pounce(edit self, at: Vec2) {
  tile = grid.tile_under(at)
  @kitten.pounce(
    if @house.is_wall(tile) { grid.center_of(landing.nearest_opening(@house, tile)) } else { at }
  )
}

// Pushes a piece of furniture toward a corner. No mouse's chart changes until it meets the change.
pub fn World.push(edit self, piece: Size, left: Int, top: Int) {
  // It only moves the mice that are resting in it, or that it comes down on.
  claim every i, before in old @mice {
    (before.mood == :resting and before.shelter == piece)
      or @house.is_solid(before.body.tile())
      or identical(@mice.get(i), some(before))
  }

  claim @crumbs.are_swept_from(old @crumbs, @house)

  // A box may have been taken away since the viewer grasped it.
  if not @house.pieces.has(piece) or not @house.push(piece, left, top) { return }
  @crumbs.sweep(@house)
  for edit mouse in @mice { mouse.make_way(@house, piece) }
}

// Sets down an empty box with its corner here, and returns its number. No mouse is told or moved.
pub fn World.set_down_box(edit self, left: Int, top: Int) -> ignorable Size {
  claim identical(@mice, old @mice)
  claim if fails { identical(self, old self) } else { @is_brand_new(result) }
  claim @crumbs.tally() == old @crumbs.tally()
  claim every refuge, hoard in old @crumbs.hoards { @crumbs.hoards.get(refuge) == hoard }
  claim every tile: Tile {
    not @house.is_bare_floor(tile) or @crumbs.floor[tile] >= old @crumbs.floor[tile]
  }

  number = @house.add_box(left, top)

  // The last box that was taken may yet come back, so its color is still spoken for.
  var others = @nests.values()
  if @last_taken is some(taken) { others.push(taken.nest) }
  @nests[number] = nests.for_box(others, edit @luck)
  @crumbs.sweep(@house)
  @crumbs.start_hoard(number)
  number
}

// It has inherited no hoard, residents or season.
spec fn World.is_brand_new(self, box: Size) -> Bool {
  @house.is_box(box)
    and @crumbs.hoards.get(box) == 0
    and @nests.get(box) is some(nest)
    and nest.season_age == 0
    and every mouse in @mice { mouse.home != box }
}

// Takes a box away, and no other piece. Only the mice that are resting in it find out.
pub fn World.take_box(edit self, number: Size) {
  spec is_box = (old @house).is_box(number)
  spec hoard = (old @crumbs.hoards).get(number) else 0
  claim if is_box { not @house.pieces.has(number) } else { identical(self, old self) }
  claim every other, piece in old @house.pieces {
    other == number or @house.pieces.get(other) == piece
  }

  claim every i, before in old @mice {
    if is_box and before.mood == :resting and before.shelter == number {
      @mice[i].mood == :frozen and not @mice[i].is_hidden and identical(@mice[i].body, before.body)
    } else {
      identical(@mice[i], before)
    }
  }

  claim if is_box {
    @last_taken is some(box)
      and box.number == number
      and box.piece == (old @house.pieces)[number]
      and identical((old @nests).get(number), some(box.nest))
  }

  // Its whole hoard goes onto the tiles where it stood, and no other crumb moves.
  claim if is_box { @crumbs.floor.sum() == old @crumbs.floor.sum() + hoard }
  claim if is_box { @crumbs.spilled.sum() == hoard }
  claim @crumbs.mouths == old @crumbs.mouths and @crumbs.dropped == old @crumbs.dropped
  claim @crumbs.eaten == old @crumbs.eaten
  claim every other: Size {
    other == number or @crumbs.hoards.get(other) == (old @crumbs.hoards).get(other)
  }

  claim every tile: Tile {
    @crumbs.floor[tile] == old @crumbs.floor[tile] or (old @house.pieces)[number].covers(tile)
  }

  if not @house.is_box(number) { return }
  nest = @nests.swap_remove(number) else panic("every box has a nest")
  @last_taken = TakenBox { number, piece: @house.pieces[number], nest }
  @crumbs.spill_hoard(number, @house.remove_box(number))
  for edit mouse in @mice { mouse.turn_out(number) }
}

// Returns the last box that was taken, if any, to where it stood. No mouse is told or moved.
pub fn World.put_back(edit self) {
  claim identical(@mice, old @mice)
  claim if fails or old @last_taken is none { identical(self, old self) }
  claim fails == (old @last_taken is some(box) and (old @house).refusal_of(box.piece) is not none)
  claim if succeeds and old @last_taken is some(box) {
    @last_taken is none and @has_back(box, old self)
  }

  // Only its own crumbs leave the floor, or a tile that's still bare.
  claim if succeeds and old @last_taken is not none {
    @crumbs.floor.sum() == old @crumbs.floor.sum() - old @crumbs.spilled.sum()
  }

  claim @crumbs.mouths == old @crumbs.mouths and @crumbs.dropped == old @crumbs.dropped
  claim @crumbs.eaten == old @crumbs.eaten
  claim every tile: Tile {
    not @house.is_bare_floor(tile)
      or @crumbs.floor[tile] >= old @crumbs.floor[tile] - old @crumbs.spilled[tile]
  }

  box = @last_taken else return
  @house.restore_box(box.number, box.piece)
  @nests[box.number] = box.nest
  @crumbs.restore_hoard(box.number)
  @crumbs.sweep(@house)
  @last_taken = none
}

// The box is as it was, with what was left of its spill, and no other piece or hoard has changed.
spec fn World.has_back(self, box: TakenBox, before: World) -> Bool {
  @house.pieces.get(box.number) == box.piece
    and @house.box_count() == before.house.box_count() + 1
    and identical(@nests.get(box.number), some(box.nest))
    and @crumbs.hoards.get(box.number) == before.crumbs.spilled.sum()
    and every other: Size {
      other == box.number
        or (@house.pieces.get(other) == before.house.pieces.get(other)
          and @crumbs.hoards.get(other) == before.crumbs.hoards.get(other))
    }
}

// Follows the nearest mouse that's in sight. It stays on for as long as it's followed, even if the
// season of its nest ends.
pub fn World.follow(edit self, at: Vec2) {
  var nearest: F32 = 1000
  for number, mouse in @mice {
    distance = (mouse.body.at - at).length()
    if not mouse.is_hidden and distance < nearest { (nearest, @followed) = (distance, number) }
  }
}

pub fn World.stop_following(edit self) { @followed = none }

// What has been sewn and unpicked since this was last called, and the spare's next few mice.
pub fn World.take_new_strands(edit self) -> Sewing {
  claim if result.is_spare_ready {
    identical(@cloths.on_shown, old @cloths.on_spare + result.for_spare)
      and @cloths.on_spare.is_empty()
  } else {
    identical(@cloths.on_shown, old @cloths.on_shown + result.changes)
      and identical(@cloths.on_spare, old @cloths.on_spare + result.for_spare)
  }

  claim every piece: Strand {
    copies_drawn(@cloths.on_shown, piece) == copies_in_threads(@mice, piece)
  }

  @cloths.take_new(@mice, @time)
}

// All the thread that's on the floor, for a picture that has to start from nothing.
pub fn World.take_all_strands(edit self) -> List<Strand> {
  claim identical(@cloths.on_shown, result)
    and @cloths.for_shown.is_empty()
    and @cloths.on_spare.is_empty()

  @cloths.take_all(@mice, @time)
}

pub fn World.run_for(edit self, seconds: Int) {
  for _ in 0..seconds * 15 { @step(longest_step) }
}
