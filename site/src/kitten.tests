import ./world { World, longest_step }

test "a pounce on a wall lands on the floor at the nearer side" {
  (x, landing) = each((F32(99.5), F32(100.5)), (98.5, 97.5))
  var world = World(0, 1)
  world.pounce(vec2(x, 80.5))
  world.run_for(1)
  expect world.kitten.at == vec2(landing, 80.5)
}

test "a second pounce is ignored while she's in the air" {
  var world = World(0, 1)
  world.pounce(vec2(150, 62))
  for _ in 0..3 { world.step(longest_step) }
  world.pounce(vec2(60, 88))
  while world.kitten.is_leaping() { world.step(longest_step) }
  expect world.kitten.at == vec2(150, 62)
  world.run_for(10)
  expect world.kitten.at == vec2(150, 62)
}
