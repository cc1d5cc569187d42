// The world's rules, checked on every mouse at every step while a viewer meddles at random. Nothing
// here uses the claims' spec functions, and it also looks at what they leave out.
import shading { Vec2, vec2 }
import ./boxes
import ./crumbs { Crumbs }
import ./floor_plan {
  armchair, basket, bed, busy_hole, drum, kitchen_chair, sofa, study_chair, tea_table, teapot,
}
import ./furniture
import ./grid { Area, Side, Spot, Tile, tiles_apart }
import ./helpers { is_indoors, line_between }
import ./house { House }
import ./landing
import ./mouse { Mouse }
import ./strands { Sewing, Strand }
import ./world { World, end_season, longest_step }

// The page takes the first two kinds of step, and its head start takes the last.
table Pace   | seconds: F32 {
  normal     | 1.0 / 60.0
  hurried    | 1.0 / 30.0
  head_start | longest_step
}

// The first 36 mice fill the first nine refuges. The meddling is all around one of those, so that
// it gets in the way of its mice. The nests' first seasons end between 170 and 490 seconds.
const mouse_count = 36

type Nest = Int where 0 <= it <= 8
type Minutes = Int where 0 <= it <= 8
type Offset = Int where 0 <= it <= 24
type Opening = Int where 0 <= it < 12

type Meddling =
  | chair(Offset, Offset)
  | sofa(Offset, Offset)
  | home(Offset, Offset)
  | drum(Offset, Offset)
  | crumbs(Offset, Offset)
  | kitten(Offset, Offset)
  | follow(Offset, Offset)
  | box(Offset, Offset)
  | push_boxes(Offset, Offset)
  | take_boxes
  | replace_boxes
  | put_back
  | take_and_put_back
  | block(Opening)
  | tidy_up

type Meddlings = List<Meddling> where it.size <= 12

// The pushes that shut each of the seven doorways, and then each of the five holes.
const barricades: List<List<(Size, Int, Int)>> = [
  [(tea_table, 25, 5), (bed, 37, 10)],
  [(bed, 114, 20)],
  [(sofa, 10, 38)],
  [(sofa, 74, 38)],
  [(sofa, 137, 38)],
  [(armchair, 35, 58), (bed, 53, 65)],
  [(bed, 100, 52)],
  [(kitchen_chair, 54, 41), (study_chair, 54, 48)],
  [(kitchen_chair, 120, 41), (study_chair, 120, 48)],
  [(kitchen_chair, 52, 92)],
  [(kitchen_chair, 107, 7), (study_chair, 114, 7)],
  [(kitchen_chair, 152, 57)],
]

fn meddle(edit world: World, nest: Nest, meddling: Meddling) {
  (left, top) = (floor_plan.pieces[nest].left - 12, floor_plan.pieces[nest].top - 12)
  match meddling {
    :chair(x, y) => world.push(kitchen_chair, left + x, top + y)
    :sofa(x, y) => world.push(sofa, left + x - 8, top + y - 2)
    :home(x, y) => world.push(nest, left + x, top + y)
    :drum(x, y) => world.push(drum, left + x, top + y)
    :crumbs(x, y) => world.scatter(point(left + x + 2, top + y + 2), 30, 4)
    :kitten(x, y) => world.pounce(point(left + x + 2, top + y + 2))
    :follow(x, y) => world.follow(point(left + x + 2, top + y + 2))
    :box(x, y) => {
      boxes.set_down_or_take(edit world, point(left + x + 2, top + y + 2))
    } catch _ {}
    :push_boxes(x, y) => for number, _ in boxes_in(world) { world.push(number, left + x, top + y) }
    :take_boxes => for number, _ in boxes_in(world) { world.take_box(number) }
    :replace_boxes => for number, box in boxes_in(world) {
      world.take_box(number)
      world.set_down_box(box.left, box.top)
    }
    :put_back => world.put_back() catch _ {}
    :take_and_put_back => for number, _ in boxes_in(world) {
      world.take_box(number)
      world.put_back()
    }
    :block(opening) => for (piece, x, y) in barricades[opening] { world.push(piece, x, y) }
    :tidy_up => for number, piece in floor_plan.pieces { world.push(number, piece.left, piece.top) }
  }
}

fn boxes_in(world: World) -> Map<Size, furniture.Piece> {
  world.house.pieces.filter((_, piece) => piece.kind == :box)
}

fn point(x: Int, y: Int) -> Vec2 { vec2(F32(x), F32(y)) }

// How many open tiles there are along one side of an area.
fn gaps_beside(house: House, area: Area, side: Side) -> Int {
  outside = area.tiles().map(tile => grid.beside(tile, side)).filter(tile => not area.has(tile))
  outside.count(tile => not house.is_solid(tile))
}

test "each barricade really shuts its doorway or hole" {
  for opening, doorway in floor_plan.doorways {
    var world = World(0, 0)
    meddle(edit world, teapot, :block(opening))
    ends = if doorway.width == 2 { [Side.east, :west] } else { [Side.north, :south] }
    expect ends.any(side => gaps_beside(world.house, doorway, side) == 0)
  }

  for number, hole in floor_plan.pieces.filter(piece => piece.kind == :hole) {
    var world = World(0, 0)
    meddle(edit world, teapot, :block(floor_plan.doorways.size + number))
    expect Side.all.all(side => gaps_beside(world.house, hole.area(), side) == 0)
  }
}

fn expect_sound_footing(mouse: Mouse, house: House) {
  expect not house.is_solid(mouse.body.tile())
  expect (mouse.body.at - grid.center_of(mouse.body.tile())).max_abs_component() <= 0.5
  if mouse.is_hidden { expect mouse.mood == :resting }
  if mouse.mood == :resting { expect house.pieces[mouse.shelter].covers(mouse.body.tile()) }
}

// It goes by the plan and the pieces, and doesn't take the house's word for what's on a tile.
fn expect_crumbs_in_sight(world: World) {
  for tile, count in world.crumbs.floor {
    if count == 0 { continue }
    expect is_indoors(tile) and not world.house.pieces.any((_, piece) => piece.covers(tile))
  }
}

fn expect_hoards_in_refuges(world: World) {
  refuges = Set.of(world.house.pieces.filter((_, piece) => piece.kind.is_refuge).keys())
  expect Set.of(world.crumbs.hoards.keys()) == refuges and Set.of(world.nests.keys()) == refuges
  expect refuges.size <= floor_plan.refuges_at_nightfall + 8
}

fn expect_boxes_apart(world: World) {
  for number, box in boxes_in(world) {
    expect world.last_taken?.number != number
    expect world.house.pieces.count((_, piece) => piece.area().overlaps(box.area())) == 1
  }
}

// A step can cross two edges of a tile, and the whiskers reach one tile beyond that.
fn expect_learning_by_touch(before: Mouse, after: Mouse, house: House) {
  expect before.body.chart.stitches.all((tile, _) => after.body.chart.knows(tile))
  for tile, stitch in after.body.chart.stitches {
    if before.body.chart.belief(tile) != stitch.ground {
      expect tiles_apart(tile, before.body.tile()) <= 3 and stitch.ground == house.ground_at(tile)
    }
  }
}

// The steps from the mouse to the nearest refuge on its chart, worked out slowly and plainly.
fn steps_to_safety(mouse: Mouse) -> Int? {
  chart = mouse.body.chart
  var reached = Set<Tile>.of([chart.here])
  for steps in 0..=chart.stitches.size {
    if reached.any(tile => chart.belief(tile) == :refuge) { return steps }
    farther = chart.stitches.keys().filter(tile => {
      chart.belief(tile) != :solid
        and not reached.has(tile)
        and Side.all.any(side => reached.has(grid.beside(tile, side)))
    })

    if farther.is_empty() { break }
    for tile in farther { reached.add(tile) }
  }

  none
}

fn expect_true_flight(before: Mouse, after: Mouse) {
  if after.mood == :lost { expect steps_to_safety(after) is none }
  if after.mood != :fleeing { return }
  expect steps_to_safety(after) == after.body.route.size - after.body.next
  if before.mood == :fleeing and after.body.tile() != before.body.tile() {
    expect before.body.chart.belief(after.body.tile()) is some(:floor | :refuge)
  }
}

// A piece of thread, by its two ends, its hue and whether it's a knot.
type Piece = (Spot, Spot, Text, Bool)

// Each stitch has to be drawn where its tile is, in the color of its mouse.
fn thread_of(mice: [Mouse]) -> Map<Piece, Int> {
  var thread = Map<Piece, Int>()
  for mouse in mice {
    hue = "{mouse.hue}"
    for tile, stitch in mouse.body.chart.stitches {
      expect (grid.point_of(stitch.to) - grid.center_of(tile)).max_abs_component() < 1
      expect (grid.point_of(stitch.from) - grid.center_of(tile)).max_abs_component() < 2
      thread.get_or_insert((stitch.from, stitch.to, hue, stitch.ground == :solid), 0) += 1
    }
  }

  thread
}

// A world, and what has been seen of it. `cloth` and `spare` stand for the pictures of the thread.
// `stalls` is how long each mouse has stood on one tile while it was frozen or on a route.
data Watch {
  world: World,
  cloth: Map<Piece, Int> = Map(),
  spare: Map<Piece, Int> = Map(),
  stalls: List<F32> = List.filled(mouse_count, 0),
  sights: Set<Sight> = Set(),
}

type Sight =
  | flight
  | lost_and_found
  | blocked_way
  | pup
  | unpicking
  | unpicking_on_spare
  | fresh_cloth
  | crumb_let_fall
  | crumb_hoarded
  | outpost_reached
  | outpost_missed
  | pup_in_box
  | resettling
  | home_found_again

// Nothing may be unpicked that isn't there.
fn sew_on(edit cloth: Map<Piece, Int>, strands: [Strand]) {
  for strand in strands {
    piece = (grid.spot_at(strand.from), grid.spot_at(strand.to), "{strand.hue}", strand.is_knot)
    copies = (cloth.get(piece) else 0) + if strand.is_unpicked { -1 } else { 1 }
    expect copies >= 0
    if copies == 0 { cloth.swap_remove(piece) } else { cloth[piece] = copies }
  }
}

// When the spare takes the cloth's place, there's no difference to see.
fn Watch.sew(edit self, sewing: Sewing) {
  sew_on(edit @cloth, sewing.changes)
  sew_on(edit @spare, sewing.for_spare)
  if sewing.changes.any(strand => strand.is_unpicked) { @sights.add(:unpicking) }
  if sewing.for_spare.any(strand => strand.is_unpicked) { @sights.add(:unpicking_on_spare) }
  if sewing.is_spare_ready {
    expect @spare == @cloth
    @cloth = replace(edit @spare, Map())
    @sights.add(:fresh_cloth)
  }
}

// Works out where the crumbs should be now, from whose mouths have filled and emptied.
fn Watch.follow_crumbs(edit self, mice_before: [Mouse], before: Crumbs) {
  after = @world.crumbs

  // A crumb can be picked up in the very step when it falls, so those are put back to compare.
  var floor = copy before.floor, hoards = copy before.hoards, put_back = copy after.floor
  for number, mouse in @world.mice {
    (had_one, has_one) = (before.is_carried_by(number), after.is_carried_by(number))
    expect not had_one or mouse.tag == mice_before[number].tag
    expect not has_one or not (mouse.is_hidden or mouse.is_frightened())
    if has_one and not had_one {
      put_back[mouse.body.tile()] += 1
    } else if had_one and not has_one and mouse.is_hidden {
      hoards[mouse.shelter] += 1
      @sights.add(:crumb_hoarded)
    } else if had_one and not has_one {
      expect mouse.is_frightened()
      (here, house) = (mouse.body.tile(), @world.house)
      floor[
        if house.is_bare_floor(here) { here } else { landing.place_for_crumb(house, here) }
      ] += 1
      @sights.add(:crumb_let_fall)
    }
  }

  // Some may have fallen from a table, and the mice that are in a refuge may have eaten one each.
  fallen = after.dropped - before.dropped
  expect fallen is 0 | 6
  if fallen == 0 {
    expect put_back == floor
  } else {
    expect put_back.sum() == floor.sum() + fallen
    for tile, count in put_back {
      expect count == floor[tile] or (count > floor[tile] and @world.house.is_bare_floor(tile))
    }
  }

  expect after.eaten - before.eaten == hoards.values().sum() - after.hoards.values().sum()
  for refuge, hoard in after.hoards {
    diners = @world.mice.count(mouse => mouse.is_hidden and mouse.shelter == refuge)
    expect 0 <= hoards[refuge] - hoard <= diners
  }
}

fn Watch.step(edit self, seconds: F32) {
  (before, crumbs, was_leaping) = (@world.mice, @world.crumbs, @world.kitten.is_leaping())
  @world.step(seconds)
  @follow_crumbs(before, crumbs)
  @sew(@world.take_new_strands())

  // Her landing frightens mice 16 tiles off, and even asleep she does at 3.5, if no wall is
  // between.
  reach: F32 = if @world.kitten.is_leaping() { 0 } else if was_leaping { 16 } else { 3.5 }
  for number, mouse in @world.mice {
    earlier = before[number]
    expect_sound_footing(mouse, @world.house)
    if mouse.tag != earlier.tag {
      expect earlier.is_hidden and @world.followed != number and mouse.body.chart.stitches.size <= 5
      expect before.any(other => other.home == mouse.home)
        or @world.mice.any(other => other.home == mouse.home and other.tag != mouse.tag)
      @sights.add(if @world.house.is_box(mouse.home) { :pup_in_box } else { :pup })
      continue
    }

    expect_learning_by_touch(earlier, mouse, @world.house)
    expect_true_flight(earlier, mouse)
    if mouse.mood == :bound_for_outpost {
      expect earlier.body.chart.knows(mouse.body.tile()) or earlier.is_hidden
    }

    if earlier.has_lost_home() and mouse.mood == :resting {
      expect mouse.home == mouse.shelter
      if mouse.home != earlier.home { @sights.add(:resettling) }
      if mouse.home == earlier.home and earlier.is_turned_out { @sights.add(:home_found_again) }
    }

    if earlier.mood == :resting {
      expect not mouse.has_lost_home() or mouse.shelter != mouse.home
    }

    is_near = (earlier.body.at - @world.kitten.at).length() < reach
    if is_near and (was_leaping or line_between(earlier.body.at, @world.kitten.at) == :clear) {
      expect mouse.is_frightened() or mouse.mood == :resting
      expect mouse.is_hidden or not earlier.is_hidden
    }

    is_stalled =
      (mouse.mood == :frozen or mouse.is_on_route()) and mouse.body.tile() == earlier.body.tile()
    @stalls[number] = if is_stalled { @stalls[number] + seconds } else { 0 }
    expect @stalls[number] < 1.5

    match (earlier.mood, mouse.mood) {
      (:fleeing, :resting) => @sights.add(:flight)
      (:bound_for_outpost, :exploring) => @sights.add(:outpost_reached)
      (:bound_for_outpost, :frozen) if mouse.outpost() is none => @sights.add(:outpost_missed)
      (:lost, :fleeing) => @sights.add(:lost_and_found)
      (:racing_home | :fleeing, :lost) => @sights.add(:blocked_way)
      else => {}
    }
  }
}

fn Watch.play(edit self, pace: Pace, nest: Nest, meddlings: [Meddling]) {
  for meddling in meddlings {
    thread = thread_of(@world.mice)
    meddle(edit @world, nest, meddling)
    expect thread_of(@world.mice) == thread
    expect_hoards_in_refuges(@world)
    expect_boxes_apart(@world)
    for mouse in @world.mice { expect_sound_footing(mouse, @world.house) }
    expect_crumbs_in_sight(@world)
    for _ in 0..(3 / pace.seconds).round().to_int_clamped(0, 999) { @step(pace.seconds) }
    expect_crumbs_in_sight(@world)
    expect @cloth == thread_of(@world.mice)
  }
}

fn watch_from(seed: u32, seconds: Int) -> Watch {
  var world = World(mouse_count, seed)
  world.run_for(seconds)
  var watch = Watch { world }
  sew_on(edit watch.cloth, watch.world.take_all_strands())
  watch
}

test "the rules hold whatever the viewer does" (
  seed: u32,
  age: Minutes,
  pace: Pace,
  nest: Nest,
  meddlings: Meddlings,
) {
  set_time_limit(5m)
  var watch = watch_from(seed, age * 60)
  watch.play(pace, nest, meddlings)
}

test "the rules hold when the kitten pounces just as the way home is changed" {
  set_time_limit(5m)
  var sights = Set<Sight>()
  pace = each(Pace.all)
  for seed in 0..12 {
    var watch = watch_from(u32(seed), 60)
    watch.play(pace, teapot, [
      :drum(18, 12),
      :crumbs(4, 12),
      :kitten(12, 20),
      :chair(7, 12),
      :kitten(2, 12),
      :home(12, 2),
      :kitten(12, 12),
      :chair(12, 8),
      :kitten(24, 24),
    ])
    for sight in watch.sights { sights.add(sight) }
  }

  expect sights.has(:flight) and sights.has(:blocked_way) and sights.has(:unpicking)
  expect sights.has(:crumb_let_fall) and sights.has(:crumb_hoarded)
}

// The season of the hole between the study and the bedroom ends at 170 seconds.
test "the rules hold when a hole is stopped up as its season ends" {
  set_time_limit(5m)
  var sights = Set<Sight>()
  pace = each(Pace.all)
  for seed in 0..4 {
    var watch = watch_from(u32(seed), 165)
    watch.play(pace, busy_hole, [:crumbs(12, 18), :block(8), :kitten(12, 22), :follow(12, 4)])
    watch.play(pace, busy_hole, List.filled(4, :block(8)) + List.filled(10, :tidy_up))
    for sight in watch.sights { sights.add(sight) }
  }

  expect sights.has(:blocked_way) and sights.has(:pup)
}

test "the rules hold when a doorway is shut behind the mice" {
  set_time_limit(5m)
  var sights = Set<Sight>()
  pace = each(Pace.all)
  for seed in 0..4 {
    var watch = watch_from(u32(seed), 0)
    watch.world.push(basket, 15, 50)  // That is by the kitchen door.
    watch.world.run_for(120)
    watch.play(pace, teapot, [:crumbs(2, 24), :follow(2, 24), :block(2), :kitten(2, 20)])
    watch.play(pace, teapot, List.filled(4, :block(2)) + List.filled(6, :tidy_up))
    for sight in watch.sights { sights.add(sight) }
  }

  expect sights.has(:blocked_way) and sights.has(:lost_and_found)
}

// The spare is sewn from 180 to 200 seconds, and the hole's season has just ended by then.
test "the rules hold when mice leave and furniture moves while the thread is sewn afresh" {
  set_time_limit(5m)
  var watch = watch_from(1, 140)
  pace = each(Pace.all)
  watch.play(pace, busy_hole, List.filled(13, :tidy_up))
  watch.play(pace, teapot, [
    :home(14, 12), :kitten(12, 20), :home(12, 14), :sofa(12, 20), :home(9, 12),
  ])
  watch.play(pace, teapot, List.filled(4, :tidy_up))
  expect watch.sights.has(:pup) and watch.sights.has(:unpicking_on_spare)
  expect watch.sights.has(:fresh_cloth)
}

test "the rules hold when boxes that the mice have come to know are replaced, moved and taken" {
  set_time_limit(5m)
  var sights = Set<Sight>()
  pace = each(Pace.all)
  for seed in 0..4 {
    var watch = watch_from(u32(seed), 0)
    for (x, y) in [(19, 12), (12, 19), (5, 12), (12, 5)] {
      meddle(edit watch.world, basket, :box(x, y))
    }

    watch.world.run_for(150)
    for number, _ in boxes_in(watch.world) { end_season(edit watch.world, number) }
    watch.play(pace, basket, [:crumbs(22, 20)] + List.filled(12, Meddling.tidy_up))
    watch.play(pace, basket, [
      :box(19, 12), :kitten(24, 12), :box(12, 19), :tidy_up, :replace_boxes,
    ])
    watch.play(pace, basket, [
      :tidy_up, :push_boxes(6, 6), :tidy_up, :take_boxes, :tidy_up, :tidy_up,
    ])
    for sight in watch.sights { sights.add(sight) }
  }

  expect sights.has(:outpost_reached) and sights.has(:outpost_missed)
  expect sights.has(:pup_in_box) and sights.has(:resettling)
}

test "the rules hold when boxes that the mice have come to know are put back, at once or later" {
  set_time_limit(5m)
  var sights = Set<Sight>()
  pace = each(Pace.all)
  for seed in 0..4 {
    var watch = watch_from(u32(seed), 0)
    for (x, y) in [(19, 12), (12, 19), (5, 12), (12, 5)] {
      meddle(edit watch.world, basket, :box(x, y))
    }

    watch.world.run_for(150)
    watch.play(pace, basket, [:crumbs(22, 20), :tidy_up, :tidy_up, :take_and_put_back, :tidy_up])
    watch.play(pace, basket, [
      :box(19, 12), :chair(17, 10), :put_back, :tidy_up, :put_back, :put_back,
    ])
    watch.play(pace, basket, [
      :box(12, 19), :put_back, :take_boxes, :kitten(12, 2), :put_back, :tidy_up,
    ])
    expect watch.world.house.box_count() == 1
    for sight in watch.sights { sights.add(sight) }
  }

  expect sights.has(:home_found_again) and sights.has(:resettling)
}
