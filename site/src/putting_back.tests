// Putting back the last box that was taken.
import shading { vec2 }
import ./boxes { BoxTool }
import ./crumbs { Tally }
import ./floor_plan { kitchen_chair }
import ./furniture { Piece }
import ./helpers {
  expect_same, find_box_gone, half_a_minute_in, house_with, kitchen_box, lead_to, live_until,
  mouse_from, number_of, numbers_of, set_kitchen_box, states_of, with_busy_box,
}
import ./house { House, Refusal }
import ./mouse { Mouse }
import ./portrait { Portrait }
import ./world { World, end_season, longest_step, put_mouse, stock }

fn crumbs_in_its_place(world: World) -> Int {
  kitchen_box.tiles().sum(tile => world.crumbs.floor[tile])
}

test "a box that's put back has the color, season, residents and hoard that it had" {
  set_time_limit(5m)
  (before, box) = with_busy_box()
  residents = numbers_of(before, mouse => mouse.home == box)
  expect residents.size > 0 and before.nests[box].season_age > 0

  var world = copy before
  world.take_box(box)
  states = states_of(world.mice)
  world.put_back()
  expect world.house == before.house and world.nests == before.nests
  expect numbers_of(world, mouse => mouse.home == box) == residents
  expect world.crumbs.hoards[box] == 30 and world.crumbs == before.crumbs
  expect states_of(world.mice) == states
}

test "with eight out, a box that's double-clicked comes back with its color, residents and hoard" {
  set_time_limit(5m)
  var (world, box) = with_busy_box()
  for k in 0..7 { world.set_down_box(12 + k * 4, 40) }
  before = copy world
  var tool = BoxTool()
  for time in [1000.0, 1150.0] { tool.use(edit world, vec2(40, 32), time) }
  expect world.house.box_count() == 7
  world.put_back()
  expect world.house.box_count() == 8 and world.nests[box] == before.nests[box]
  expect world.crumbs.hoards[box] == 30
  expect world.mice.map(mouse => mouse.home) == before.mice.map(mouse => mouse.home)
}

test "crumbs that were dropped in its place are swept aside, and don't go into its hoard" (
  seed: u32,
) {
  var world = World(36, seed)
  box = set_kitchen_box(edit world)
  stock(edit world, box, 30)
  tally = world.crumbs.tally()
  world.take_box(box)
  world.scatter(vec2(40.5, 32.5), 40, 3.5)
  world.put_back()
  expect world.crumbs.hoards[box] == 30
  expect world.crumbs.tally()
    == Tally { ..tally, on_floor: tally.on_floor + 40, dropped: tally.dropped + 40 }
  expect crumbs_in_its_place(world) == 0
}

test "it gets back only what the mice have left of its hoard" {
  set_time_limit(5m)
  (before, box) = with_busy_box()
  var world = copy before
  world.take_box(box)
  while crumbs_in_its_place(world) > 20 { world.step(longest_step) }
  (left, tally) = (crumbs_in_its_place(world), world.crumbs.tally())
  world.put_back()
  expect world.crumbs.hoards[box] == left > 0
  expect world.crumbs.tally()
    == Tally { ..tally, on_floor: tally.on_floor - left, hoarded: tally.hoarded + left }
}

test "only the last box that was taken is put back, where it then stood, and only once" {
  var world = World(36, 1)
  untouched = copy world
  world.put_back()
  expect_same(world, untouched)

  first = set_kitchen_box(edit world)
  other = world.set_down_box(12, 40)
  world.push(other, 100, 16)
  world.take_box(first)
  world.take_box(other)
  world.put_back()
  expect world.house.pieces[other] == Piece { kind: :box, left: 100, top: 16 }
  expect world.house.box_count() == 1 and world.last_taken is none

  once = copy world
  world.put_back()
  expect_same(world, once)
}

test "a box that has been put back can be moved, taken and put back again" {
  var world = World(36, 1)
  box = set_kitchen_box(edit world)
  stock(edit world, box, 30)
  for left in [30, 20, 12] {
    world.push(box, left, 40)
    world.take_box(box)
    world.put_back()
    expect world.house.pieces[box] == Piece { kind: :box, left, top: 40 }
    expect world.house.box_count() == 1 and world.crumbs.hoards[box] == 30
  }
}

test "a chair in its place refuses it until the chair is moved, and it still gets its hoard" {
  var world = World(36, 1)
  box = set_kitchen_box(edit world)
  stock(edit world, box, 30)
  world.take_box(box)
  world.push(kitchen_chair, 38, 30)
  blocked = copy world
  expect world.put_back() fails Refusal.in_the_way(:chair)
  expect_same(world, blocked)

  world.push(kitchen_chair, 5, 38)
  world.put_back()
  expect world.house.pieces[box] == kitchen_box
  expect world.crumbs.hoards[box] == 30 and world.crumbs.tally().on_floor == 0
}

test "a box that's set down in its place is new, and refuses it until that one is moved" {
  var world = World(36, 1)
  box = set_kitchen_box(edit world)
  stock(edit world, box, 30)
  world.take_box(box)
  other = set_kitchen_box(edit world)
  expect other != box and world.put_back() fails Refusal.in_the_way(:box)

  world.push(other, 12, 40)
  world.put_back()
  expect (world.crumbs.hoards[box], world.crumbs.hoards[other]) == (30, 0)
}

test "it's refused as the ninth, and nothing changes" {
  var world = World(36, 1)
  boxes = List.filled_by(8, k => world.set_down_box(12 + k * 4, 40))
  world.take_box(boxes[3])
  _ = set_kitchen_box(edit world)
  full = copy world
  expect world.put_back() fails Refusal.no_more_boxes
  expect_same(world, full)
  expect world.house.box_count() == 8
}

test "residents that were turned out are soon resting in it again, and haven't lost their home" {
  set_time_limit(5m)
  var world = half_a_minute_in(), sleepers = List<Size>()
  box = set_kitchen_box(edit world)
  while sleepers.size != 12 {
    world.step(longest_step)
    sleepers =
      numbers_of(world, mouse => (mouse.mood, mouse.shelter, mouse.home) == (:resting, box, box))
  }

  expect world.crumbs.hoards[box] == 0
  world.take_box(box)
  world.put_back()
  world.run_for(3)
  for number in sleepers {
    mouse = world.mice[number]
    expect (mouse.mood, mouse.shelter, mouse.home) == (:resting, box, box)
  }

  while not sleepers.is_empty() {
    world.step(longest_step)
    for number in sleepers {
      expect not Portrait.of(world.mice[number], world.house, false).doing.contains("lost its home")
    }

    sleepers.retain(number => world.mice[number].mood == :resting)
  }
}

type Whereabouts = in_its_place | gone_off | settled

test "a resident that missed it settles in the next refuge that it rests in, and stays there" {
  var house = house_with([(:box, 38, 30), (:teapot, 25, 24)])
  box = number_of(house, :box)
  var mouse = mouse_from(house, :box)
  find_box_gone(edit mouse, edit house)
  whereabouts = each(Whereabouts.all)
  match whereabouts {
    :in_its_place => {}
    :gone_off => while mouse.body.at.x > 34 { mouse.step(house, 1.0 / 30.0) }
    :settled => live_until(edit mouse, house, :resting)
  }

  house.restore_box(box, kitchen_box)
  live_until(edit mouse, house, :resting)
  home = if whereabouts == :in_its_place { box } else { number_of(house, :teapot) }
  expect (mouse.home, mouse.shelter) == (home, home)
  live_until(edit mouse, house, :exploring)
  expect mouse.home == home and not mouse.has_lost_home()
}

test "a resident that never missed it comes home without a fright" {
  var house = house_with([(:box, 38, 30)])
  box = number_of(house, :box)
  var mouse = mouse_from(house, :box, seed: each(u32(1), 2, 3, 4, 5, 6))
  live_until(edit mouse, house, :sniffing)
  lead_to(edit mouse, house, 48, 32)
  house.remove_box(mouse.home)
  for _ in 0..15 { mouse.step(house, 1.0 / 30.0) }
  house.restore_box(box, kitchen_box)
  while mouse.mood != :resting {
    mouse.step(house, 1.0 / 30.0)
    expect not mouse.is_frightened() and not mouse.has_lost_home()
  }

  expect mouse.home == box and mouse.outings == 1
}

test "its season stands still while it's away, so no mouse leaves before the season's end" {
  var world = World(1, 1)
  box = set_kitchen_box(edit world)
  var mouse = Mouse(world.house, box, 1)
  lead_to(edit mouse, world.house, 45, 32)
  mouse.wait = 101  // It sniffs there until the box is back.
  put_mouse(edit world, 0, mouse)
  world.run_for(40)
  nest = world.nests[box]
  world.take_box(box)
  world.run_for(60)
  world.put_back()
  expect world.nests[box] == nest

  world.run_for(60)
  expect world.mice[0].tag == mouse.tag and world.mice[0].home == box
  expect (world.nests[box].season_age - 100).abs() < 0.1

  end_season(edit world, box)
  world.run_for(120)
  expect world.mice[0].tag != mouse.tag
}

test "a box that's set down while it's away doesn't take its color" (seed: u32) {
  var world = World(0, seed)
  box = set_kitchen_box(edit world)
  world.take_box(box)
  other = world.set_down_box(12, 40)
  world.put_back()
  expect (world.nests[box].hue - world.nests[other].hue).abs() > 0.01
}
