import ./grid

fn average(world: World, measure: fn(Mouse) -> F32) -> F32 {
  world.mice.sum(measure) / F32(world.mice.size)
}

// How far from home the farthest tile that it knows is.
fn range_of(mouse: Mouse) -> F32 {
  F32(mouse.body.chart.stitches.keys().map(tile => grid.tiles_apart(tile, mouse.bed)).max() else 0)
}

test "the mice go a little farther each time, and keep coming home" {
  var world = World(36, 1)
  world.run_for(20)
  early = average(world, range_of)
  world.run_for(40)
  later = average(world, range_of)
  world.run_for(90)
  expect 3 < early < 9
  expect later > early + 2 and average(world, range_of) > later + 2
  expect world.mice.all(mouse => mouse.outings >= 4)
}
