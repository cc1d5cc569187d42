// The world's rules, checked by watcher.tests while meddler.tests gets in the mice's way.
import ./floor_plan { basket, busy_hole, teapot }
import ./meddler { Meddling, Target, boxes_in, kitchen_door, meddle, way_into_busy_hole }
import ./watcher { Sight, StepLength, Watch, watch_from }
import ./world { end_season }

// The nests' first seasons end between 170 and 490 seconds.
type Minutes = Int where 0 <= it <= 8
type Meddlings = List<Meddling> where it.size <= 12

// Plays a scene from this many seeds, and gathers all that was seen.
fn sights_in(seed_count: u32, scene: fn(u32) -> Watch) -> Set<Sight> {
  var sights = Set<Sight>()
  for seed in 0..seed_count {
    for sight in scene(seed).sights { sights.add(sight) }
  }

  sights
}

// Four boxes have stood around the basket for long enough that its mice know them.
fn watch_known_boxes(seed: u32) -> Watch {
  var watch = watch_from(seed, 0)
  for (x, y) in [(19, 12), (12, 19), (5, 12), (12, 5)] {
    meddle(edit watch.world, basket, :box(x, y))
  }

  watch.world.run_for(150)
  watch
}

test "the rules hold whatever the viewer does" (
  seed: u32,
  age: Minutes,
  length: StepLength,
  target: Target,
  meddlings: Meddlings,
) {
  set_time_limit(5m)
  var watch = watch_from(seed, age * 60)
  watch.play(length, target, meddlings)
}

test "the rules hold when the kitten pounces just as the way home is changed" {
  set_time_limit(5m)
  length = each(StepLength.all)
  sights = sights_in(12, seed => {
    var watch = watch_from(seed, 60)
    watch.play(length, teapot, [
      :drum(18, 12),
      :crumbs(4, 12),
      :kitten(12, 20),
      :chair(7, 12),
      :kitten(2, 12),
      :home(12, 2),
      :kitten(12, 12),
      :chair(12, 8),
      :kitten(24, 24),
    ])
    watch
  })

  expect sights.has(:flight) and sights.has(:blocked_way) and sights.has(:unpicking)
  expect sights.has(:crumb_let_fall) and sights.has(:crumb_hoarded)
}

// The season of the hole between the study and the bedroom ends at 170 seconds.
test "the rules hold when a hole is stopped up as its season ends" {
  set_time_limit(5m)
  length = each(StepLength.all)
  sights = sights_in(4, seed => {
    var watch = watch_from(seed, 165)
    watch.play(length, busy_hole, [
      :crumbs(12, 18),
      :block(way_into_busy_hole),
      :kitten(12, 22),
      :follow(12, 4),
    ])
    watch.play(
      length,
      busy_hole,
      List.filled(4, :block(way_into_busy_hole)) + List.filled(10, :tidy_up),
    )
    watch
  })

  expect sights.has(:blocked_way) and sights.has(:pup)
}

test "the rules hold when a doorway is shut behind the mice" {
  set_time_limit(5m)
  length = each(StepLength.all)
  sights = sights_in(4, seed => {
    var watch = watch_from(seed, 0)
    watch.world.push(basket, 15, 50)  // That is by the kitchen door.
    watch.world.run_for(120)
    watch.play(length, teapot, [
      :crumbs(2, 24),
      :follow(2, 24),
      :block(kitchen_door),
      :kitten(2, 20),
    ])
    watch.play(length, teapot, List.filled(4, :block(kitchen_door)) + List.filled(6, :tidy_up))
    watch
  })

  expect sights.has(:blocked_way) and sights.has(:lost_and_found)
}

// The spare is sewn from 180 to 200 seconds, and the hole's season has just ended by then.
test "the rules hold when mice leave and furniture moves while the thread is sewn afresh" {
  set_time_limit(5m)
  var watch = watch_from(1, 140)
  length = each(StepLength.all)
  watch.play(length, busy_hole, List.filled(13, :tidy_up))
  watch.play(length, teapot, [
    :home(14, 12), :kitten(12, 20), :home(12, 14), :sofa(12, 20), :home(9, 12),
  ])
  watch.play(length, teapot, List.filled(4, :tidy_up))
  expect watch.sights.has(:pup) and watch.sights.has(:unpicking_on_spare)
  expect watch.sights.has(:fresh_cloth)
}

test "the rules hold when boxes that the mice have come to know are replaced, moved and taken" {
  set_time_limit(5m)
  length = each(StepLength.all)
  sights = sights_in(4, seed => {
    var watch = watch_known_boxes(seed)
    for number, _ in boxes_in(watch.world) { end_season(edit watch.world, number) }
    watch.play(length, basket, [:crumbs(22, 20)] + List.filled(12, Meddling.tidy_up))
    watch.play(length, basket, [
      :box(19, 12), :kitten(24, 12), :box(12, 19), :tidy_up, :replace_boxes,
    ])
    watch.play(length, basket, [
      :tidy_up, :push_boxes(6, 6), :tidy_up, :take_boxes, :tidy_up, :tidy_up,
    ])
    watch
  })

  expect sights.has(:outpost_reached) and sights.has(:outpost_missed)
  expect sights.has(:pup_in_box) and sights.has(:resettling)
}

test "the rules hold when boxes that the mice have come to know are put back, at once or later" {
  set_time_limit(5m)
  length = each(StepLength.all)
  sights = sights_in(4, seed => {
    var watch = watch_known_boxes(seed)
    watch.play(length, basket, [:crumbs(22, 20), :tidy_up, :tidy_up, :take_and_put_back, :tidy_up])
    watch.play(length, basket, [
      :box(19, 12), :chair(17, 10), :put_back, :tidy_up, :put_back, :put_back,
    ])
    watch.play(length, basket, [
      :box(12, 19), :put_back, :take_boxes, :kitten(12, 2), :put_back, :tidy_up,
    ])
    expect watch.world.house.box_count() == 1
    watch
  })

  expect sights.has(:home_found_again) and sights.has(:resettling)
}
