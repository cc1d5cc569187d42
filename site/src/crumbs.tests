// Puts new crumbs in a hoard, by way of the first mouse's mouth.
pub fn fill_hoard(edit crumbs: Crumbs, refuge: Size, count: Size) {
  for _ in 0..count {
    crumbs.drop(0)
    crumbs.pick_up(0, 0)
    crumbs.hoard(0, refuge)
  }
}

test "a crumb goes from the floor to a mouth, to a hoard, and is eaten" {
  var crumbs = Crumbs(2, 2)
  for _ in 0..10 { crumbs.drop(7) }
  for _ in 0..5 {
    crumbs.pick_up(0, 7)
    crumbs.hoard(0, 1)
  }

  expect crumbs.eat(1) and crumbs.eat(1)
  expect crumbs.pick_up(1, 7)
  expect crumbs.tally() == Tally { on_floor: 4, carried: 1, hoarded: 3, eaten: 2, dropped: 10 }
}

test "two mice can't take the same crumb, until the first lets it fall" {
  var crumbs = Crumbs(2, 1)
  crumbs.drop(7)
  expect crumbs.pick_up(0, 7) and not crumbs.pick_up(1, 7)
  crumbs.let_fall(0, 9)
  expect crumbs.pick_up(1, 9)
}

test "an empty hoard feeds nobody" {
  var crumbs = Crumbs(1, 1)
  crumbs.hoard(0, 0)
  expect not crumbs.eat(0)
}

// Five crumbs have been spilled on this tile, from the first of two hoards.
fn spilled_on(tile: Tile) -> Crumbs {
  var crumbs = Crumbs(1, 2)
  fill_hoard(edit crumbs, 0, 5)
  crumbs.spill_hoard(0, [tile])
  crumbs
}

test "a hoard is restored without the crumbs that were dropped on it, which mice take first" {
  var crumbs = spilled_on(7)
  for _ in 0..3 { crumbs.drop(7) }
  crumbs.pick_up(0, 7)
  crumbs.restore_hoard(0)
  expect crumbs.hoards[0] == 5 and crumbs.floor[7] == 2
}

test "a spilled crumb that a mouse has picked up isn't restored, and no other stands in for it" {
  var crumbs = spilled_on(7)
  for _ in 0..2 {
    crumbs.pick_up(0, 7)
    crumbs.hoard(0, 1)
  }

  crumbs.eat(1)
  crumbs.pick_up(0, 7)
  for _ in 0..4 { crumbs.drop(7) }
  crumbs.restore_hoard(0)
  expect (crumbs.hoards[0], crumbs.hoards[1]) == (2, 1)
  expect crumbs.tally() == Tally { on_floor: 4, carried: 1, hoarded: 3, eaten: 1, dropped: 9 }
}

test "spilled crumbs are restored from where they've been swept" {
  (house, under_stove) = (House(), grid.tile_at(5, 9))
  beside_stove = grid.tile_at(5, 10)
  var crumbs = spilled_on(under_stove)
  crumbs.drop(under_stove)
  crumbs.drop(beside_stove)
  crumbs.sweep(house)
  expect crumbs.floor[beside_stove] == 7
  crumbs.restore_hoard(0)
  expect crumbs.hoards[0] == 5 and crumbs.floor[beside_stove] == 2
}

test "only the last hoard that was spilled is restored" {
  var crumbs = spilled_on(7)
  crumbs.pick_up(0, 7)
  crumbs.hoard(0, 1)
  crumbs.spill_hoard(1, [9])
  crumbs.restore_hoard(1)
  expect crumbs.hoards[1] == 1 and (crumbs.floor[7], crumbs.floor[9]) == (4, 0)
}
