import ./floor_plan { teapot }
import ./world { World, longest_step }

test "a pounce on a wall lands on the floor at the nearer side" {
  (x, landing) = each((F32(99.5), F32(100.5)), (98.5, 97.5))
  var world = World(0, 1)
  world.pounce(vec2(x, 80.5))
  world.run_for(1)
  expect world.kitten.at == vec2(landing, 80.5)
}

test "a second pounce is ignored while she's in the air" {
  var world = World(0, 1)
  world.pounce(vec2(150, 62))
  for _ in 0..3 { world.step(longest_step) }
  world.pounce(vec2(60, 88))
  while world.kitten.is_leaping() { world.step(longest_step) }
  expect world.kitten.at == vec2(150, 62)
  world.run_for(10)
  expect world.kitten.at == vec2(150, 62)
}

test "a pounce frightens the mice that are near, and no others, and they all get to safety" {
  var world = World(144, 3)
  world.run_for(30)
  target = world.house.pieces[teapot].center() + vec2(5, 0)
  world.pounce(target)
  while world.kitten.is_leaping() { world.step(longest_step) }

  frightened = world.mice.filter(mouse => mouse.is_frightened())
  expect frightened.size >= 5
  expect frightened.size
    == world.mice.count(mouse => mouse.home == teapot and mouse.mood != :resting)
  world.run_for(3)
  expect world.mice.all(mouse => mouse.home != teapot or mouse.is_hidden)
}
