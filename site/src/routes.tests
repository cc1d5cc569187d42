import ./grid { tile_at }
import ./helpers { chart_at, house_with, number_of, walk }

test "a refuge that the mouse has never found is no help, however close it is" {
  house = house_with([(:slipper, 10, 19), (:slipper, 30, 21)])
  var chart = chart_at(house, 14, 20)
  walk(edit chart, house, [(:east, 17)])
  expect house.ground_at(beside(chart.here, :south)) == :refuge
  expect shortest(chart, :any_refuge)?.last() == tile_at(14, 20)

  walk(edit chart, house, [(:south, 1), (:north, 1)])
  expect shortest(chart, :any_refuge) == [tile_at(31, 20), tile_at(31, 21)]
}

test "the mouse goes the long way round, until it discovers the short one" {
  house = house_with([(:slipper, 10, 19)])
  var chart = chart_at(house, 14, 20)
  walk(edit chart, house, [(:east, 10), (:south, 4), (:west, 8), (:north, 2)])
  expect shortest(chart, :any_refuge)?.size == 25

  walk(edit chart, house, [(:north, 1), (:south, 1)])
  expect shortest(chart, :any_refuge)?.size == 5
}

test "a route runs through moved furniture until the mouse bumps into it" {
  var house = house_with([(:slipper, 10, 19), (:chair, 40, 30)])
  var chart = chart_at(house, 14, 20)
  walk(edit chart, house, [(:east, 16)])
  house.move(number_of(house, :chair), 20, 18)
  expect shortest(chart, :any_refuge)?.has(tile_at(22, 20)) == true

  walk(edit chart, house, [(:west, 16)])
  expect shortest(chart, :any_refuge) is none
}

test "a mouse that's already there has no steps to take" {
  chart = chart_at(house_with([(:slipper, 10, 19)]), 14, 20)
  expect shortest(chart, :any_refuge) == [chart.here]
  expect shortest(chart, :tile(chart.here)) == [chart.here]
  expect shortest(chart, :tile(tile_at(13, 20))) is none
}
