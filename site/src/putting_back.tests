// Putting back the last box that was taken.
import shading { vec2 }
import ./crumbs { Tally }
import ./furniture { Piece }
import ./helpers { expect_same, kitchen_box, numbers_of, set_kitchen_box, states_of, with_busy_box }
import ./house { Refusal }
import ./world { World, fill_hoard, longest_step }

const chair = 13

fn crumbs_in_its_place(world: World) -> Int {
  kitchen_box.tiles().sum(tile => world.crumbs.floor[tile])
}

test "a box that's put back has the color, season, residents and hoard that it had" {
  set_time_limit(5m)
  (before, box) = with_busy_box()
  residents = numbers_of(before, mouse => mouse.home == box)
  expect residents.size > 0 and before.nests[box].season_age > 0

  var world = copy before
  world.take_box(box)
  states = states_of(world.mice)
  world.put_back()
  expect world.house == before.house and world.nests == before.nests
  expect numbers_of(world, mouse => mouse.home == box) == residents
  expect world.crumbs.hoards[box] == 30 and world.crumbs == before.crumbs
  expect states_of(world.mice) == states
}

test "crumbs that were dropped in its place are swept aside, and don't go into its hoard" (
  seed: u32,
) {
  var world = World(36, seed)
  box = set_kitchen_box(edit world)
  fill_hoard(edit world, box, 30)
  tally = world.crumbs.tally()
  world.take_box(box)
  world.scatter(vec2(40.5, 32.5), 40, 3.5)
  world.put_back()
  expect world.crumbs.hoards[box] == 30
  expect world.crumbs.tally()
    == Tally { ..tally, on_floor: tally.on_floor + 40, dropped: tally.dropped + 40 }
  expect crumbs_in_its_place(world) == 0
}

test "it gets back only what the mice have left of its hoard" {
  set_time_limit(5m)
  (before, box) = with_busy_box()
  var world = copy before
  world.take_box(box)
  while crumbs_in_its_place(world) > 20 { world.step(longest_step) }
  (left, tally) = (crumbs_in_its_place(world), world.crumbs.tally())
  world.put_back()
  expect world.crumbs.hoards[box] == left > 0
  expect world.crumbs.tally()
    == Tally { ..tally, on_floor: tally.on_floor - left, hoarded: tally.hoarded + left }
}

test "only the last box that was taken is put back, where it then stood, and only once" {
  var world = World(36, 1)
  untouched = copy world
  world.put_back()
  expect_same(world, untouched)

  first = set_kitchen_box(edit world)
  other = world.set_down_box(12, 40)
  world.push(other, 100, 16)
  world.take_box(first)
  world.take_box(other)
  world.put_back()
  expect world.house.pieces[other] == Piece { kind: :box, left: 100, top: 16 }
  expect world.house.box_count() == 1 and world.last_taken is none

  once = copy world
  world.put_back()
  expect_same(world, once)
}

test "a box that has been put back can be moved, taken and put back again" {
  var world = World(36, 1)
  box = set_kitchen_box(edit world)
  fill_hoard(edit world, box, 30)
  for left in [30, 20, 12] {
    world.push(box, left, 40)
    world.take_box(box)
    world.put_back()
    expect world.house.pieces[box] == Piece { kind: :box, left, top: 40 }
    expect world.house.box_count() == 1 and world.crumbs.hoards[box] == 30
  }
}

test "a chair in its place refuses it until the chair is moved, and it still gets its hoard" {
  var world = World(36, 1)
  box = set_kitchen_box(edit world)
  fill_hoard(edit world, box, 30)
  world.take_box(box)
  world.push(chair, 38, 30)
  blocked = copy world
  expect world.put_back() fails Refusal.in_the_way(:chair)
  expect_same(world, blocked)

  world.push(chair, 5, 38)
  world.put_back()
  expect world.house.pieces[box] == kitchen_box
  expect world.crumbs.hoards[box] == 30 and world.crumbs.tally().on_floor == 0
}

test "a box that's set down in its place is new, and refuses it until that one is moved" {
  var world = World(36, 1)
  box = set_kitchen_box(edit world)
  fill_hoard(edit world, box, 30)
  world.take_box(box)
  other = set_kitchen_box(edit world)
  expect other != box and world.put_back() fails Refusal.in_the_way(:box)

  world.push(other, 12, 40)
  world.put_back()
  expect (world.crumbs.hoards[box], world.crumbs.hoards[other]) == (30, 0)
}

test "it's refused as the ninth, and nothing changes" {
  var world = World(36, 1)
  boxes = List.filled_by(8, k => world.set_down_box(12 + k * 4, 40))
  world.take_box(boxes[3])
  _ = set_kitchen_box(edit world)
  full = copy world
  expect world.put_back() fails Refusal.no_more_boxes
  expect_same(world, full)
  expect world.house.box_count() == 8
}
