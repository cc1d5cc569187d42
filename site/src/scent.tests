// What a mouse can smell. The kitten is in world.tests and rules.tests, since she needs a world.
import shading { Vec2, vec2 }
import ./crumbs { Crumbs }
import ./floor_plan
import ./foraging
import ./grid { Tile, tile_at }
import ./helpers { mouse_at }
import ./house { House }
import ./world { World }

const teapot = 0

test "few mice are still lost, two minutes after the teapot is taken to the bedroom" {
  set_time_limit(5m)
  var world = World.at_nightfall()
  world.run_for(30)
  world.push(teapot, 130, 55)
  world.run_for(120)
  expect world.mice.count(mouse => mouse.mood == :lost) < 20
}

// The refuges that a lost mouse here keeps turning straight toward, when it stops to think.
fn refuges_smelled(house: House, at: Vec2) -> List<Int> {
  var mouse = mouse_at(house, at, :lost), turns = List.filled(floor_plan.refuge_count, 0)
  for _ in 0..60 {
    mouse.wait = 0
    mouse.step(house, 0)
    for number, edit count in turns {
      if mouse.body.angle_to(house.pieces[number].center() - at).abs() < 0.0001 { count += 1 }
    }
  }

  List.filled_by(turns.size, number => number).filter(number => turns[number] > 20)
}

test "a lost mouse in the kitchen goes by the teapot, and not by a nearer hole beyond the wall" {
  expect refuges_smelled(House(), vec2(50.5, 40.5)) == [teapot]
}

// Whether a mouse that's exploring here is ever drawn toward a heap on this tile.
fn is_lured(house: House, at: Vec2, heap: Tile) -> Bool {
  var mouse = mouse_at(house, at, :exploring), crumbs = Crumbs(1, floor_plan.refuge_count)
  crumbs.drop(heap)
  for _ in 0..5000 { foraging.forage(edit mouse, 0, house, edit crumbs) }
  mouse.outing.lure == heap
}

test "a heap by the bedroom's west wall draws a mouse in the bedroom, but not one in the hall" {
  expect is_lured(House(), vec2(104.5, 80.5), tile_at(100, 80))
  expect not is_lured(House(), vec2(96.5, 80.5), tile_at(100, 80))
}
