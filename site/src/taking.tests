// Taking boxes away.
import shading { vec2 }
import ./crumbs { Tally }
import ./grid
import ./helpers {
  find_box_gone, house_with, kitchen_box, lead_to, live_until, mouse_from, number_of, numbers_of,
  set_kitchen_box, states_of, with_busy_box,
}
import ./world { World, longest_step, stock }

test "a box that's taken leaves its hoard and its sleepers where it stood, and they find homes" {
  set_time_limit(5m)
  (before, box) = with_busy_box()
  var world = copy before
  world.take_box(box)

  tally = before.crumbs.tally()
  expect world.crumbs.tally()
    == Tally { ..tally, hoarded: tally.hoarded - 30, on_floor: tally.on_floor + 30 }
  spilled = kitchen_box.tiles().map(tile => world.crumbs.floor[tile])
  expect spilled.sum() == 30 and spilled.all(count => count is 1 | 2)

  sleepers = numbers_of(before, mouse => mouse.mood == :resting and mouse.shelter == box)
  for number, mouse in world.mice {
    earlier = before.mice[number]
    if sleepers.has(number) {
      expect mouse.mood == :frozen and not mouse.is_hidden and kitchen_box.covers(mouse.body.tile())
      expect mouse.strands() == earlier.strands() and mouse.has_lost_home() == (mouse.home == box)
    } else {
      expect states_of([mouse]) == states_of([earlier]) and not mouse.has_lost_home()
    }
  }

  for _ in 0..180 * 15 {
    world.step(longest_step)
    for number in sleepers {
      mouse = world.mice[number]
      expect mouse.is_frightened() or world.house.pieces.has(mouse.home)
    }
  }

  expect world.mice.size == 2000 and sleepers.all(number => not world.mice[number].is_frightened())
  expect world.mice.all(mouse => mouse.home != box)
}

test "a box on the spot of another is new, and a mouse that comes home to it settles there" {
  set_time_limit(5m)
  (before, old_box) = with_busy_box()
  var world = copy before
  world.take_box(old_box)
  box = set_kitchen_box(edit world)
  expect world.crumbs.hoards[box] == 0 and world.mice.all(mouse => mouse.home != box)
  expect world.nests[box].season_age == 0 and before.nests[old_box].season_age > 0
  expect kitchen_box.tiles().all(tile => world.crumbs.floor[tile] == 0)
  around = kitchen_box.area().grown_by(1).tiles()
  expect around.sum(tile => world.crumbs.floor[tile] - before.crumbs.floor[tile]) == 30

  explorers = numbers_of(before, mouse => mouse.home == old_box and mouse.mood == :exploring)
  world.run_for(90)
  settlers = explorers.filter(number => world.mice[number].home == box)
  expect settlers.size >= 1 and world.mice.all(mouse => mouse.home != old_box)
  for number in settlers {
    (earlier, mouse) = (before.mice[number], world.mice[number])
    expect mouse.tag == earlier.tag and mouse.hue == earlier.hue
    expect mouse.outings >= earlier.outings + 2
  }
}

test "a mouse that comes home to another box isn't frightened, and its outing counts" {
  var house = house_with([(:box, 38, 30)])
  var mouse = mouse_from(house, :box, seed: each(u32(1), 2, 3, 4, 5, 6))
  live_until(edit mouse, house, :sniffing)
  lead_to(edit mouse, house, 45, 32)
  house.remove_box(mouse.home)
  box = house.add_box(38, 30)
  while mouse.mood != :resting {
    mouse.step(house, 1.0 / 30.0)
    expect not mouse.is_frightened()
  }

  expect mouse.home == box and mouse.outings == 1
  live_until(edit mouse, house, :exploring)
  expect kitchen_box.covers(mouse.bed)
}

test "a mouse that's out heads for its box until it meets the floor, and settles where it rests" {
  var house = house_with([(:box, 38, 30), (:teapot, 25, 24)])
  var mouse = mouse_from(house, :box)
  find_box_gone(edit mouse, edit house)

  (known, hue) = (mouse.body.chart.stitches.keys(), mouse.hue)
  live_until(edit mouse, house, :resting)
  expect mouse.home == number_of(house, :teapot) and mouse.hue == hue
  expect known.all(tile => mouse.body.chart.knows(tile))
}

test "a hoard of any size is spread evenly over where its box stood" (size: u8) {
  var world = World(1, 1)
  box = set_kitchen_box(edit world)
  stock(edit world, box, size)
  world.take_box(box)
  spilled = kitchen_box.tiles().map(tile => world.crumbs.floor[tile])
  expect spilled.sum() == size and spilled.all(count => count - size / 16 is 0 | 1)
}

test "no piece but a box can be taken, and one that has been can't be taken or moved again" {
  var world = World(36, 1)
  box = set_kitchen_box(edit world)
  for number in 0..box { world.take_box(number) }
  expect world.house.pieces.size == box + 1
  world.take_box(box)
  world.take_box(box)
  world.push(box, 30, 30)
  expect world.house.pieces == World(0, 1).house.pieces
}

test "a ninth box fits once one is taken, and nothing is left of those that have come and gone" {
  var world = World(36, 1)
  var boxes = List.filled_by(8, k => world.set_down_box(12 + k * 4, 40))
  for _ in 0..100 {
    box = boxes.remove(0)
    piece = world.house.pieces[box]
    world.take_box(box)
    boxes.push(world.set_down_box(piece.left, piece.top))
  }

  expect (world.house.box_count(), world.nests.size, world.crumbs.hoards.size) == (8, 19, 19)
}
