import ./floor_plan { drum, empty_hole }
import ./helpers { find_box_gone, house_with, live_until, number_of }
import ./world { World }

test "a home that has gone doesn't become the outpost of a mouse that settles elsewhere" {
  var house = house_with([(:box, 38, 30), (:teapot, 25, 24)])
  (box, teapot) = (number_of(house, :box), number_of(house, :teapot))
  var mouse = Mouse(house, box, 1)
  live_until(edit mouse, house, :exploring)
  expect mouse.haunts.map(haunt => haunt.refuge) == [box]
  find_box_gone(edit mouse, edit house)
  live_until(edit mouse, house, :resting)
  expect mouse.home == teapot and mouse.outpost() is none

  while mouse.mood == :resting { mouse.step(house, 1.0 / 30.0) }
  expect mouse.mood == :exploring and mouse.outpost() is none
}

test "mice find an empty hole next door, and some of them move in" {
  var world = World(144, 7)
  world.push(drum, 106, 7)
  world.run_for(1)
  expect world.nests[empty_hole].residents == 0
  world.run_for(120)
  expect 0 < world.nests[empty_hole].residents < 20
}
