import ./floor_plan { basket, drum, teapot }
import ./helpers { set_kitchen_box }
import ./world { World, end_season, stock }

test "a box has room for one more mouse for every two whole crumbs in its hoard" {
  var world = World(2000, 1)
  box = set_kitchen_box(edit world)
  stock(edit world, box, 30)
  expect room_in(world.nests, box, world.crumbs) == 75
  stock(edit world, box, 1)
  expect room_in(world.nests, box, world.crumbs) == 75
}

// The runs are evenly spaced, so this counts the wide gaps between many bearings.
fn count_runs(refuge: Size) -> Int {
  var luck = Luck(1)
  bearings = List.filled_by(1000, _ => bearing(refuge, edit luck))
  1 + bearings.count(angle => {
    next = bearings.filter(other => other > angle).min()
    next is some(other) and other - angle > 0.3
  })
}

test "loops start along 6 runs from a box, 7 from the teapot and 8 from the knitting basket" {
  var world = World(0, 1)
  box = set_kitchen_box(edit world)
  expect (count_runs(box), count_runs(teapot), count_runs(basket)) == (6, 7, 8)
}

test "when a nest's season ends, pups of a new color take over, and no other nest changes" {
  var world = World(72, 6)
  world.run_for(60)
  first_hue = world.nests[teapot].hue
  end_season(edit world, teapot)
  world.run_for(100)
  expect world.mice.size == 72 and (world.nests[teapot].hue - first_hue).abs() > 0.15
  for mouse in world.mice {
    if mouse.home == teapot {
      expect mouse.seconds_in_home < 100 and (mouse.hue - world.nests[teapot].hue).abs() < 0.2
    }
  }

  expect world.mice.count(mouse => mouse.home == drum and mouse.seconds_in_home > 159) == 10
}
