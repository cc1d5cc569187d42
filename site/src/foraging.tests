import ./crumbs { fill_hoard }
import ./helpers { house_with, mouse_from, stroll }
import ./fear

fn forage_for(edit mouse: Mouse, house: House, edit crumbs: Crumbs, seconds: Int) {
  for _ in 0..seconds * 30 {
    mouse.step(house, 1.0 / 30.0)
    forage(edit mouse, 0, house, edit crumbs)
  }
}

test "a mouse that finds a heap keeps going back until it has carried it all home" {
  house = house_with([(:teapot, 25, 24)])
  var mouse = mouse_from(house, :teapot), crumbs = Crumbs(1, 1)
  for _ in 0..8 { crumbs.drop(grid.tile_at(32, 26)) }
  forage_for(edit mouse, house, edit crumbs, 150)
  expect crumbs.tally().on_floor == 0 and crumbs.hoards[mouse.home] + crumbs.eaten == 8
}

test "a frightened mouse drops its crumb where it stands" {
  house = house_with([(:teapot, 25, 24)])
  var mouse = mouse_from(house, :teapot), crumbs = Crumbs(1, 1)
  crumbs.drop(0)
  crumbs.pick_up(0, 0)
  stroll(edit mouse, house, 0, 10)
  where_it_stood = mouse.body.tile()
  fear.startle(edit mouse, 0.2)
  forage_for(edit mouse, house, edit crumbs, 3)
  expect mouse.is_hidden and crumbs.floor[where_it_stood] == 1 and crumbs.hoards.values() == [0]
}

test "a well-fed mouse grows bolder than a hungry one" {
  house = house_with([(:teapot, 25, 24)])
  var fed = mouse_from(house, :teapot)
  var hungry = mouse_from(house, :teapot)
  var full = Crumbs(1, 1)
  var bare = Crumbs(1, 1)
  fill_hoard(edit full, fed.home, 500)
  forage_for(edit fed, house, edit full, 60)
  forage_for(edit hungry, house, edit bare, 60)
  expect full.eaten >= 2 and fed.confidence > hungry.confidence + 4
}

test "a crumb that's let fall in a refuge lands on the floor beside it" {
  house = house_with([(:teapot, 25, 24)])
  var mouse = mouse_from(house, :teapot), crumbs = Crumbs(1, 1)
  crumbs.drop(0)
  crumbs.pick_up(0, 0)
  stroll(edit mouse, house, 0, 2)
  expect mouse.body.tile() == grid.tile_at(28, 26)
  fear.startle(edit mouse, 0.2)
  forage(edit mouse, 0, house, edit crumbs)
  expect crumbs.floor[grid.tile_at(29, 26)] == 1
}
