// Checks the world's rules on every mouse at every step, for rules.tests. Nothing here uses the
// claims' spec functions, and it also looks at what they leave out.
import ./cloths { Mark, sew_on, thread_of }
import ./crumbs { Crumbs }
import ./floor_plan
import ./grid { Side, Tile, tiles_apart }
import ./helpers { is_indoors, line_between }
import ./house { House }
import ./kitten { Kitten }
import ./landing
import ./meddler { Meddling, Target, boxes_in, meddle }
import ./mouse { Mouse }
import ./strands { Sewing }
import ./world { World, longest_step }

// The page takes the first two kinds of step, and its head start takes the last.
pub table StepLength | seconds: F32 {
  normal             | 1.0 / 60.0
  hurried            | 1.0 / 30.0
  head_start         | longest_step
}

// That's enough for each of the nine nests to have some.
const mouse_count = 36

fn expect_sound_footing(mouse: Mouse, house: House) {
  expect not house.is_solid(mouse.body.tile())
  expect (mouse.body.at - grid.center_of(mouse.body.tile())).max_abs_component() <= 0.5
  if mouse.is_hidden { expect mouse.mood == :resting }
  if mouse.mood == :resting { expect house.pieces[mouse.shelter].covers(mouse.body.tile()) }
}

// It goes by the plan and the pieces, and doesn't take the house's word for what's on a tile.
fn expect_crumbs_in_sight(world: World) {
  for tile, count in world.crumbs.floor {
    if count == 0 { continue }
    expect is_indoors(tile) and not world.house.pieces.any((_, piece) => piece.covers(tile))
  }
}

fn expect_hoards_in_refuges(world: World) {
  refuges = Set.of(world.house.pieces.filter((_, piece) => piece.kind.is_refuge).keys())
  expect Set.of(world.crumbs.hoards.keys()) == refuges and Set.of(world.nests.keys()) == refuges
  expect refuges.size <= floor_plan.refuges_at_nightfall + 8
}

fn expect_boxes_apart(world: World) {
  for number, box in boxes_in(world) {
    expect world.last_taken?.number != number
    expect world.house.pieces.count((_, piece) => piece.area().overlaps(box.area())) == 1
  }
}

// A step can cross two edges of a tile, and the whiskers reach one tile beyond that.
fn expect_learning_by_touch(before: Mouse, after: Mouse, house: House) {
  expect before.body.chart.stitches.all((tile, _) => after.body.chart.knows(tile))
  for tile, stitch in after.body.chart.stitches {
    if before.body.chart.belief(tile) != stitch.ground {
      expect tiles_apart(tile, before.body.tile()) <= 3 and stitch.ground == house.ground_at(tile)
    }
  }
}

// The steps from the mouse to the nearest refuge on its chart, worked out slowly and plainly.
fn steps_to_safety(mouse: Mouse) -> Int? {
  chart = mouse.body.chart
  var reached = Set<Tile>.of([chart.here])
  for steps in 0..=chart.stitches.size {
    if reached.any(tile => chart.belief(tile) == :refuge) { return steps }
    farther = chart.stitches.keys().filter(tile => {
      chart.belief(tile) != :solid
        and not reached.has(tile)
        and Side.all.any(side => reached.has(grid.beside(tile, side)))
    })

    if farther.is_empty() { break }
    for tile in farther { reached.add(tile) }
  }

  none
}

fn expect_true_flight(before: Mouse, after: Mouse) {
  if after.mood == :lost { expect steps_to_safety(after) is none }
  if after.mood != :fleeing { return }
  expect steps_to_safety(after) == after.body.route.size - after.body.next
  if before.mood == :fleeing and after.body.tile() != before.body.tile() {
    expect before.body.chart.belief(after.body.tile()) is some(:floor | :refuge)
  }
}

// A world, and what has been seen of it. `cloth` and `spare` stand for the pictures of the thread.
// `stalls` is how long each mouse has stood on one tile while it was frozen or on a route.
pub data Watch {
  world: World,
  cloth: Map<Mark, Int> = Map(),
  spare: Map<Mark, Int> = Map(),
  stalls: List<F32> = List.filled(mouse_count, 0),
  sights: Set<Sight> = Set(),
}

// What a test can ask to have happened, so that it knows that the rules were put to work.
pub type Sight =
  | flight
  | lost_and_found
  | blocked_way
  | pup
  | unpicking
  | unpicking_on_spare
  | fresh_cloth
  | crumb_let_fall
  | crumb_hoarded
  | outpost_reached
  | outpost_missed
  | pup_in_box
  | resettling
  | home_found_again

// When the spare takes the cloth's place, there's no difference to see.
fn Watch.sew(edit self, sewing: Sewing) {
  sew_on(edit @cloth, sewing.changes)
  sew_on(edit @spare, sewing.for_spare)
  if sewing.changes.any(strand => strand.is_unpicked) { @sights.add(:unpicking) }
  if sewing.for_spare.any(strand => strand.is_unpicked) { @sights.add(:unpicking_on_spare) }
  if sewing.is_spare_ready {
    expect @spare == @cloth
    @cloth = replace(edit @spare, Map())
    @sights.add(:fresh_cloth)
  }
}

// Works out where the crumbs should be now, from whose mouths have filled and emptied.
fn Watch.follow_crumbs(edit self, mice_before: [Mouse], before: Crumbs) {
  after = @world.crumbs

  // A crumb can be picked up in the very step when it falls, so those are put back to compare.
  var floor = copy before.floor, hoards = copy before.hoards, put_back = copy after.floor
  for number, mouse in @world.mice {
    (had_one, has_one) = (before.is_carried_by(number), after.is_carried_by(number))
    expect not had_one or mouse.tag == mice_before[number].tag
    expect not has_one or not (mouse.is_hidden or mouse.is_frightened())
    if has_one and not had_one {
      put_back[mouse.body.tile()] += 1
    } else if had_one and not has_one and mouse.is_hidden {
      hoards[mouse.shelter] += 1
      @sights.add(:crumb_hoarded)
    } else if had_one and not has_one {
      expect mouse.is_frightened()
      (here, house) = (mouse.body.tile(), @world.house)
      floor[
        if house.is_bare_floor(here) { here } else { landing.place_for_crumb(house, here) }
      ] += 1
      @sights.add(:crumb_let_fall)
    }
  }

  // Some may have fallen from a table, and the mice that are in a refuge may have eaten one each.
  fallen = after.dropped - before.dropped
  expect fallen is 0 | 6
  if fallen == 0 {
    expect put_back == floor
  } else {
    expect put_back.sum() == floor.sum() + fallen
    for tile, count in put_back {
      expect count == floor[tile] or (count > floor[tile] and @world.house.is_bare_floor(tile))
    }
  }

  expect after.eaten - before.eaten == hoards.values().sum() - after.hoards.values().sum()
  for refuge, hoard in after.hoards {
    diners = @world.mice.count(mouse => mouse.is_hidden and mouse.shelter == refuge)
    expect 0 <= hoards[refuge] - hoard <= diners
  }
}

// It has taken the place of `earlier`, and is born where some other mouse lives, or just did.
fn Watch.check_pup(edit self, number: Size, mice_before: [Mouse]) {
  (earlier, pup) = (mice_before[number], @world.mice[number])
  expect earlier.is_hidden and @world.followed != number and pup.body.chart.stitches.size <= 5
  expect mice_before.any(other => other.home == pup.home)
    or @world.mice.any(other => other.home == pup.home and other.tag != pup.tag)
  @sights.add(if @world.house.is_box(pup.home) { :pup_in_box } else { :pup })
}

fn expect_known_way_to_outpost(before: Mouse, after: Mouse) {
  if after.mood != :bound_for_outpost { return }
  expect before.body.chart.knows(after.body.tile()) or before.is_hidden
}

// A mouse that has lost its home settles where it next rests, and isn't homeless when it wakes.
fn expect_settling(before: Mouse, after: Mouse) {
  if before.has_lost_home() and after.mood == :resting { expect after.home == after.shelter }
  if before.mood == :resting {
    expect not after.has_lost_home() or after.shelter != after.home
  }
}

// Her landing frightens mice 16 tiles off, and even asleep she does at 3.5, if no wall is between.
fn expect_fear_of_kitten(before: Mouse, after: Mouse, kitten: Kitten, was_leaping: Bool) {
  reach: F32 = if kitten.is_leaping() { 0 } else if was_leaping { 16 } else { 3.5 }
  is_near = (before.body.at - kitten.at).length() < reach
  if is_near and (was_leaping or line_between(before.body.at, kitten.at) == :clear) {
    expect after.is_frightened() or after.mood == :resting
    expect after.is_hidden or not before.is_hidden
  }
}

fn expect_no_long_stall(before: Mouse, after: Mouse, edit stall: F32, seconds: F32) {
  is_stalled =
    (after.mood == :frozen or after.is_on_route()) and after.body.tile() == before.body.tile()
  stall = if is_stalled { stall + seconds } else { 0 }
  expect stall < 1.5
}

fn note_sights(edit sights: Set<Sight>, before: Mouse, after: Mouse) {
  if before.has_lost_home() and after.mood == :resting {
    if after.home != before.home { sights.add(:resettling) }
    if after.home == before.home and before.is_turned_out { sights.add(:home_found_again) }
  }

  match (before.mood, after.mood) {
    (:fleeing, :resting) => sights.add(:flight)
    (:bound_for_outpost, :exploring) => sights.add(:outpost_reached)
    (:bound_for_outpost, :frozen) if after.outpost() is none => sights.add(:outpost_missed)
    (:lost, :fleeing) => sights.add(:lost_and_found)
    (:racing_home | :fleeing, :lost) => sights.add(:blocked_way)
    else => {}
  }
}

fn Watch.step(edit self, seconds: F32) {
  (mice, crumbs, was_leaping) = (@world.mice, @world.crumbs, @world.kitten.is_leaping())
  @world.step(seconds)
  @follow_crumbs(mice, crumbs)
  @sew(@world.take_new_strands())
  for number, before in mice {
    after = @world.mice[number]
    expect_sound_footing(after, @world.house)
    if after.tag != before.tag {
      @check_pup(number, mice)
      continue
    }

    expect_learning_by_touch(before, after, @world.house)
    expect_true_flight(before, after)
    expect_known_way_to_outpost(before, after)
    expect_settling(before, after)
    expect_fear_of_kitten(before, after, @world.kitten, was_leaping)
    expect_no_long_stall(before, after, edit @stalls[number], seconds)
    note_sights(edit @sights, before, after)
  }
}

// Each meddling is followed by three seconds of play.
pub fn Watch.play(edit self, length: StepLength, target: Target, meddlings: [Meddling]) {
  for meddling in meddlings {
    thread = thread_of(@world.mice)
    meddle(edit @world, target, meddling)
    expect thread_of(@world.mice) == thread
    expect_hoards_in_refuges(@world)
    expect_boxes_apart(@world)
    for mouse in @world.mice { expect_sound_footing(mouse, @world.house) }
    expect_crumbs_in_sight(@world)
    for _ in 0..(3 / length.seconds).round().to_int_clamped(0, 999) { @step(length.seconds) }
    expect_crumbs_in_sight(@world)
    expect @cloth == thread_of(@world.mice)
  }
}

pub fn watch_from(seed: u32, seconds: Int) -> Watch {
  var world = World(mouse_count, seed)
  world.run_for(seconds)
  var watch = Watch { world }
  sew_on(edit watch.cloth, watch.world.take_all_strands())
  watch
}
