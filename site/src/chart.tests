import ./grid { tile_at }
import ./helpers { chart_at, house_with, number_of, walk }

test "a mouse gains a stitch for each new tile, and none for going back" {
  house = house_with([])
  var chart = chart_at(house, 20, 20)
  walk(edit chart, house, [(:east, 5), (:west, 5), (:south, 2)])
  expect chart.stitches.size == 8
  expect chart.belief(tile_at(25, 20)) == :floor and chart.belief(tile_at(26, 20)) is none
}

test "a mouse that creeps along a wall learns the wall, and can't go through it" {
  house = house_with([])
  var chart = chart_at(house, 20, 3)
  walk(edit chart, house, [(:east, 3), (:north, 2)])
  expect chart.here == tile_at(23, 3)
  expect chart.stitches.count((_, stitch) => stitch.ground == :solid) == 4
}

test "a mouse is wrong about a moved chair until it gets there" {
  var house = house_with([(:chair, 30, 18)])
  var chart = chart_at(house, 20, 20)
  walk(edit chart, house, [(:east, 9), (:west, 9)])
  (old_place, new_place) = (tile_at(30, 20), tile_at(24, 20))

  expect house.move(number_of(house, :chair), 24, 18)
  walk(edit chart, house, [(:east, 2)])
  expect chart.belief(old_place) == :solid and chart.belief(new_place) == :floor

  walk(edit chart, house, [(:east, 1)])
  expect chart.belief(old_place) == :solid and chart.belief(new_place) == :solid

  walk(edit chart, house, [(:south, 3), (:east, 6), (:north, 3)])
  expect chart.belief(old_place) == :floor
}

test "a changed memory is unpicked before it's sewn again" {
  var house = house_with([(:chair, 21, 18)])
  var chart = chart_at(house, 20, 20)
  [_, obstacle] = chart.take_needlework() else panic("it knows the floor and the chair")
  house.move(number_of(house, :chair), 30, 30)
  expect chart.feel_around(house)

  [unpicked, sewn] = chart.take_needlework() else panic("one memory changed")
  expect unpicked == Needlework { ..obstacle, is_unpicked: true }
  expect sewn.stitch.ground == :floor and not sewn.is_unpicked
  expect not chart.feel_around(house) and not chart.has_needlework()
}
