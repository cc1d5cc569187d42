test "a crumb goes from the floor to a mouth, to a hoard, and is eaten" {
  var crumbs = Crumbs(2, 2)
  for _ in 0..10 { crumbs.drop(7) }
  for _ in 0..5 {
    crumbs.pick_up(0, 7)
    crumbs.hoard(0, 1)
  }

  expect crumbs.eat(1) and crumbs.eat(1)
  expect crumbs.pick_up(1, 7)
  expect crumbs.tally() == Tally { on_floor: 4, carried: 1, hoarded: 3, eaten: 2, dropped: 10 }
}

test "two mice can't take the same crumb, until the first lets it fall" {
  var crumbs = Crumbs(2, 1)
  crumbs.drop(7)
  expect crumbs.pick_up(0, 7) and not crumbs.pick_up(1, 7)
  crumbs.let_fall(0, 9)
  expect crumbs.pick_up(1, 9)
}

test "an empty hoard feeds nobody" {
  var crumbs = Crumbs(1, 1)
  crumbs.hoard(0, 0)
  expect not crumbs.eat(0)
}
