import ./crumbs { fill_hoard }
import ./floor_plan { sofa, teapot }
import ./helpers { half_a_minute_in }
import ./routes

// These set a scene for the tests in other files.
pub fn put_mouse(edit world: World, number: Size, take mouse: Mouse) { world.mice[number] = mouse }

pub fn set_season_length(edit world: World, refuge: Size, seconds: F32) {
  world.nests[refuge].season_length = seconds
}

pub fn end_season(edit world: World, refuge: Size) { set_season_length(edit world, refuge, 0) }

pub fn stock(edit world: World, refuge: Size, count: Size) {
  fill_hoard(edit world.crumbs, refuge, count)
}

fn average(world: World, measure: fn(Mouse) -> F32) -> F32 {
  world.mice.sum(measure) / F32(world.mice.size)
}

// How far from home the farthest tile that it knows is.
fn range_of(mouse: Mouse) -> F32 {
  F32(mouse.body.chart.stitches.keys().map(tile => grid.tiles_apart(tile, mouse.bed)).max() else 0)
}

test "the mice go a little farther each time, and keep coming home" {
  var world = World(36, 1)
  for _, edit nest in world.nests { nest.season_length = 999 }  // No pups take over in the test.
  world.run_for(20)
  early = average(world, range_of)
  world.run_for(40)
  later = average(world, range_of)
  world.run_for(120)
  expect 3 < early < 9
  expect later > early + 1 and average(world, range_of) > later + 2
  expect world.mice.all(mouse => mouse.outings >= 4)
}

test "mice that are carried off in their home start again where it's put down" {
  var world = World(144, 4)
  world.run_for(20)
  sleepers = world.mice.count(mouse => mouse.home == teapot and mouse.mood == :resting)
  world.push(teapot, 40, 36)
  new_place = world.house.pieces[teapot]
  expect world.mice.count(mouse => new_place.covers(mouse.body.tile())) == sleepers > 3

  // Those who were out at the time come back to nothing, and have to sniff it out.
  world.run_for(90)
  for mouse in world.mice.filter(mouse => mouse.home == teapot) {
    expect new_place.covers(if mouse.is_hidden { mouse.body.tile() } else { mouse.bed })
  }
}

test "a sofa that's put down on a blossom sweeps its mice aside, and frightens them" {
  var world = World(144, 5)
  world.run_for(20)
  area = grid.Area { left: 18, top: 75, width: 20, height: 8 }
  in_the_way = world.mice.count(mouse => area.has(mouse.body.tile()))
  world.push(sofa, area.left, area.top)
  expect world.mice.count(mouse => mouse.mood == :frozen) == in_the_way > 0
  expect world.mice.all(mouse => not world.house.is_solid(mouse.body.tile()))
}

test "no mouse stays lost once it knows a way, when a sofa is put down on a full blossom" {
  set_time_limit(5m)
  var world = half_a_minute_in(), most_lost = 0
  world.push(sofa, 17, 76)
  for _ in 0..20 * 30 {
    world.step(1.0 / 30.0)
    most_lost = max(most_lost, world.mice.count(mouse => mouse.mood == :lost))
    expect world.mice.count(mouse => {
      mouse.mood == :lost and routes.shortest(mouse.body.chart, :any_refuge) is not none
    }) == 0
  }

  expect most_lost >= 16
}
