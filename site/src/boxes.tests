// Setting boxes down, and what the mice make of them.
import shading { vec2 }
import ./floor_plan { drum, teapot }
import ./grid { Tile, tile_at }
import ./helpers { expect_same, half_a_minute_in, kitchen_box, lead_to, set_kitchen_box, states_of }
import ./luck { Luck }
import ./nests
import ./world { World, end_season, put_mouse }

test "no mouse knows of a new box until it meets it, and in three minutes 20 live there" {
  set_time_limit(5m)
  var world = half_a_minute_in()
  before = world.mice
  expect world.house.box_count() == 0
  box = set_kitchen_box(edit world)
  expect world.house.box_count() == 1 and states_of(world.mice) == states_of(before)

  tiles = kitchen_box.tiles()
  walkers = world.mice.filter(mouse => tiles.any(tile => mouse.body.chart.knows(tile)))
  expect walkers.size > 0
  for mouse in walkers {
    chart = mouse.body.chart
    expect tiles.all(tile => chart.is_wrong_about(world.house, tile) == chart.knows(tile))
  }

  world.run_for(180)
  expect world.mice.count(mouse => mouse.home == box) >= 20
}

test "a box is centered on the click as nearly as the tiles allow" (seed: u32) {
  var luck = Luck(seed)
  at = vec2(luck.between(0, grid.width), luck.between(0, grid.height))
  expect intent_at(House(), at) is :set_down(box)
    and (box.center() - at).max_abs_component() <= 0.5001
}

test "a click on column 40 of row 32 sets down the kitchen box, and any on that takes it away" {
  var house = House()
  for at in [vec2(40, 32), vec2(40.5, 32.5)] {
    expect intent_at(house, at) == :set_down(kitchen_box)
  }

  box = house.add_box(38, 30)
  for tile in kitchen_box.area().grown_by(1).tiles() {
    expect (intent_at(house, grid.center_of(tile)) == :take_away(box)) == kitchen_box.covers(tile)
  }
}

test "a box is refused on furniture, on a home, in a wall and as the ninth, and nothing changes" {
  var world = World(36, 1)
  empty = copy world
  expect world.set_down_box(14, 90) fails Refusal.in_the_way(:sofa)
  expect world.set_down_box(25, 24) fails Refusal.in_the_way(:teapot)
  expect world.set_down_box(49, 33) fails Refusal.wall
  expect world.set_down_box(-9, 200) fails Refusal.wall
  expect_same(world, empty)

  for k in 0..8 { world.set_down_box(12 + k * 4, 40) }
  full = copy world
  expect world.set_down_box(38, 30) fails Refusal.no_more_boxes
  expect_same(world, full)
  expect world.house.box_count() == 8
}

test "a box fits just where Move could put the drum, which is as large" (seed: u32) {
  var world = World(0, 1), luck = Luck(seed)
  world.push(drum, 3, 20)
  for _ in 0..20 {
    (left, top) = (luck.below(grid.width - 8) + 7, luck.below(grid.height + 4) - 4)
    var with_drum = copy world.house, with_box = copy world.house
    _ = with_box.add_box(left, top) catch _ { 0 }
    expect with_drum.move(drum, left, top) == (with_box.box_count() == 1)
  }
}

test "a box sweeps the crumbs from under it, and starts with no hoard" {
  var world = half_a_minute_in()
  world.scatter(grid.center_of(tile_at(40, 32)), 40, 3.5)
  before = world.crumbs
  box = set_kitchen_box(edit world)
  expect kitchen_box.tiles().sum(tile => before.floor[tile]) >= 10
  expect world.crumbs.tally() == before.tally() and world.crumbs.hoards[box] == 0
  expect kitchen_box.tiles().all(tile => world.crumbs.floor[tile] == 0)
}

test "of two frightened mice on one tile, only the one that has met the box flees to it" {
  var world = World(2, 1)
  box = set_kitchen_box(edit world)
  for number in 0..2 {
    var mouse = world.mice[number]
    lead_to(edit mouse, world.house, 36, 31)
    if number == 0 {
      lead_to(edit mouse, world.house, 38, 31)
      lead_to(edit mouse, world.house, 36, 31)
    }

    expect mouse.home == teapot and mouse.body.tile() == tile_at(36, 31)
    mouse.wait = 99
    put_mouse(edit world, number, mouse)
  }

  world.pounce(vec2(36, 40))
  world.run_for(3)
  expect world.mice.map(mouse => (mouse.mood, mouse.shelter))
    == [(:resting, box), (:resting, teapot)]
}

test "a box is moved with its sleepers and its hoard" {
  set_time_limit(5m)
  var world = half_a_minute_in()
  box = set_kitchen_box(edit world)
  world.scatter(vec2(44, 36), 200, 3.5)
  world.run_for(90)
  hoard = world.crumbs.hoards[box]
  sleepers = world.mice.count(mouse => mouse.mood == :resting and mouse.shelter == box)
  world.push(box, 104, 52)
  moved = world.house.pieces[box]
  expect (moved.left, moved.top) == (104, 52) and world.crumbs.hoards[box] == hoard > 0
  expect world.mice.count(mouse => moved.covers(mouse.body.tile())) == sleepers > 0
}

test "a box has room for 60, and a color of its own, and takes no room from the others" (
  seed: u32,
) {
  var world = World(2000, seed)
  box = set_kitchen_box(edit world)
  expect nests.room_in(world.nests, box, world.crumbs) == 60
  expect nests.room_in(world.nests, teapot, world.crumbs) == 250
  for number, nest in world.nests {
    expect number == box or (nest.hue - world.nests[box].hue).abs() > 0.01
  }
}

test "pups of a box's own color are born there, but none in a box where nobody lives" {
  set_time_limit(5m)
  var world = half_a_minute_in()
  box = set_kitchen_box(edit world)
  unfound = world.set_down_box(153, 72)
  world.run_for(120)
  elders = Set.of(world.mice.map(mouse => mouse.tag))
  end_season(edit world, box)
  world.run_for(90)
  pups = world.mice.filter(mouse => mouse.home == box and not elders.has(mouse.tag))
  expect pups.count(pup => -0.18 < pup.hue - world.nests[box].hue < 0.03) >= 10
  expect world.mice.size == 2000 and world.mice.all(mouse => mouse.home != unfound)
}
