import ./helpers { house_with, kitchen_box, lead_to, live_until, number_of }

test "a home that has gone doesn't become the outpost of a mouse that settles elsewhere" {
  var house = house_with([(:box, 38, 30), (:teapot, 25, 24)])
  (box, teapot) = (number_of(house, :box), number_of(house, :teapot))
  var mouse = Mouse(house, box, 1)
  live_until(edit mouse, house, :exploring)
  expect mouse.haunts.map(haunt => haunt.refuge) == [box]
  lead_to(edit mouse, house, 27, 26)
  lead_to(edit mouse, house, 32, 20)

  house.remove_box(box)
  head_home(edit mouse)
  live_until(edit mouse, house, :fleeing)
  expect kitchen_box.covers(mouse.body.tile())
  live_until(edit mouse, house, :resting)
  expect mouse.home == teapot and mouse.outpost() is none

  while mouse.mood == :resting { mouse.step(house, 1.0 / 30.0) }
  expect mouse.mood == :exploring and mouse.outpost() is none
}
