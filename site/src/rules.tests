// The world's rules, checked on every mouse at every step while a viewer meddles at random. The
// proofs cover the parts, and this covers how they're put together.
import shading { vec2 }
import ./grid { Tile, tiles_apart }
import ./house { House }
import ./mouse { Mouse }
import ./world { World, longest_step }

// It all happens in the kitchen, where the teapot's mice are, so that it gets in their way.
type Offset = Int where 0 <= it <= 24

type Meddling =
  | chair(Offset, Offset)
  | teapot(Offset, Offset)
  | drum(Offset, Offset)
  | crumbs(Offset, Offset)
  | kitten(Offset, Offset)

type Meddlings = List<Meddling> where it.size <= 12

fn meddle(edit world: World, meddling: Meddling) {
  chair = world.house.pieces.find_where(piece => piece.kind == :chair) else panic("there's a chair")
  match meddling {
    :chair(x, y) => world.push(chair, 13 + x, 12 + y)
    :teapot(x, y) => world.push(0, 13 + x, 12 + y)
    :drum(x, y) => world.push(1, 13 + x, 12 + y)
    :crumbs(x, y) => world.scatter(vec2(F32(15 + x), F32(14 + y)), 30, 4)
    :kitten(x, y) => world.pounce(vec2(F32(15 + x), F32(14 + y)))
  }
}

// A step can cross two edges of a tile, and the whiskers reach one tile beyond that.
fn expect_learning_by_touch(before: Mouse, after: Mouse, house: House) {
  expect before.body.chart.stitches.all((tile, _) => after.body.chart.knows(tile))
  for tile, stitch in after.body.chart.stitches {
    if before.body.chart.belief(tile) != stitch.ground {
      expect tiles_apart(tile, before.body.tile()) <= 3 and stitch.ground == house.ground_at(tile)
    }
  }
}

// The steps from the mouse to the nearest refuge on its chart, worked out slowly and plainly.
fn steps_to_safety(mouse: Mouse) -> Int? {
  chart = mouse.body.chart
  var reached: List<Tile> = [chart.here]
  for steps in 0..=chart.stitches.size {
    if reached.any(tile => chart.belief(tile) == :refuge) { return steps }
    reached = chart.stitches.keys().filter(tile => {
      chart.belief(tile) != :solid and reached.any(near => tiles_apart(near, tile) <= 1)
    })
  }

  none
}

fn expect_true_flight(before: Mouse, after: Mouse) {
  if after.mood != :fleeing { return }
  expect steps_to_safety(after) == after.body.route.size - after.body.next
  if before.mood == :fleeing and after.body.tile() != before.body.tile() {
    expect before.body.chart.belief(after.body.tile()) is some(:floor | :refuge)
  }
}

fn watch(edit world: World, seconds: Int) {
  for _ in 0..seconds * 15 {
    before = world.mice
    world.step(longest_step)
    for number, mouse in world.mice {
      expect not world.house.is_solid(mouse.body.tile())
      expect (mouse.body.at - grid.center_of(mouse.body.tile())).max_abs_component() <= 0.5
      expect_learning_by_touch(before[number], mouse, world.house)
      expect_true_flight(before[number], mouse)
    }
  }
}

// The first five mice all live in the teapot.
fn play(seed: u32, meddlings: [Meddling]) {
  var world = World(5, seed)
  world.run_for(60)
  for meddling in meddlings {
    meddle(edit world, meddling)
    watch(edit world, 3)
  }
}

test "the rules hold whatever the viewer does" (seed: u32, meddlings: Meddlings) {
  set_time_limit(5m)
  play(seed, meddlings)
}

test "the rules hold when the kitten pounces just as the way home is changed" {
  set_time_limit(5m)
  for seed in 0..12 {
    play(u32(seed), [
      :drum(18, 12),
      :crumbs(4, 12),
      :kitten(12, 20),
      :chair(7, 12),
      :kitten(2, 12),
      :teapot(12, 2),
      :kitten(12, 12),
      :chair(12, 8),
      :kitten(24, 24),
    ])
  }
}
