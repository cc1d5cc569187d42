// What a mouse can smell: refuges, crumbs and the kitten.
import shading { Vec2, direction, vec2 }
import ./crumbs { Crumbs }
import ./fear
import ./floor_plan { chairs, teapot }
import ./foraging
import ./furniture { Kind, Piece }
import ./grid { Tile, tile_at }
import ./helpers {
  half_a_minute_in, house_with, lead_to, line_between, live_until, mouse_at, number_of,
  open_point_near,
}
import ./house { House }
import ./luck { Luck }
import ./mouse { Mouse }
import ./world { World, longest_step, put_mouse }

test "few mice are still lost, two minutes after the teapot is taken to the bedroom" {
  set_time_limit(5m)
  var world = half_a_minute_in()
  world.push(teapot, 130, 55)
  world.run_for(120)
  expect world.mice.count(mouse => mouse.mood == :lost) < 20
}

test "few mice are still lost, five minutes after the teapot is fenced in" {
  set_time_limit(5m)
  var world = half_a_minute_in()
  for k, (left, top) in [(20, 23), (24, 28), (29, 24), (25, 19)] {
    world.push(chairs[k], left, top)
    expect world.house.pieces[chairs[k]] == Piece { kind: :chair, left, top }
  }

  world.run_for(300)
  expect world.mice.count(mouse => mouse.mood == :lost) < 10
}

// The refuges that a lost mouse keeps turning straight toward, when it stops to think. Of
// two that are in line, that's the nearer.
fn refuges_gone_by(house: House, take mouse: Mouse) -> List<Int> {
  at = mouse.body.at
  var turns = Map<Size, Int>()
  for _ in 0..60 {
    mouse.wait = 0
    mouse.step(house, 0)
    faced = house.pieces.filter((_, piece) => {
      piece.kind.is_refuge and mouse.body.angle_to(piece.center() - at).abs() < 0.0001
    })

    nearest = faced.keys().min_by(number => (house.pieces[number].center() - at).length())
    turns.increment(nearest else continue)
  }

  turns.filter((_, count) => count > 20).keys()
}

fn refuges_smelled(house: House, at: Vec2) -> List<Int> {
  refuges_gone_by(house, mouse_at(house, at, :lost))
}

test "a lost mouse in the kitchen goes by the teapot, and not by a nearer hole beyond the wall" {
  expect refuges_smelled(House(), vec2(50.5, 40.5)) == [teapot]
}

test "a lost mouse goes by the teapot, when the drum is in line behind it" {
  expect refuges_smelled(House(), vec2(17.69027, 25.571297)) == [teapot]
}

test "a lost mouse goes by a box, if that's the nearest" {
  var house = House()
  box = house.add_box(38, 30)
  expect refuges_smelled(house, vec2(50.5, 40.5)) == [box]
}

test "anywhere, a lost mouse goes by the nearest refuge in range with no wall between" (seed: u32) {
  house = House()
  var luck = Luck(seed)
  for _ in 0..20 {
    at = open_point_near(house, grid.size / 2, 80, edit luck)
    refuges = List.filled_by(floor_plan.refuges_at_nightfall, number => {
      center = house.pieces[number].center()
      ((center - at).length(), number, center)
    })

    lines = refuges
      .filter(refuge => refuge.0 < 35)
      .sorted_by(refuge => refuge.0)
      .map(((_, number, center)) => (number, line_between(at, center)))
    if house.refuge_at(grid.tile_under(at)) is not none { continue }
    match lines.first_where(((_, line)) => line != :walled) {
      none => expect refuges_smelled(house, at) == []
      some((number, line)) => expect line == :grazing or refuges_smelled(house, at) == [number]
    }
  }
}

// Four chairs that shut in the tile at column 27, row 24.
const pen: List<(Kind, Int, Int)> = [
  (:chair, 22, 24),
  (:chair, 27, 25),
  (:chair, 28, 20),
  (:chair, 23, 19),
]

fn penned_mouse(house: House, seed: u32) -> Mouse {
  Mouse { ..mouse_at(house, vec2(27.5, 24.5), :lost), luck: Luck(seed), wait: 0 }
}

// Now and then it's frozen for a while, as when it's swept aside, and that time isn't counted.
fn stay_lost(edit mouse: Mouse, house: House, seconds: F32, step: F32 = longest_step) {
  var left = seconds
  while left > 0 {
    expect mouse.mood is :lost | :frozen
    if mouse.mood == :lost {
      left -= step
      if mouse.luck.chance(step / 20) { fear.freeze(edit mouse, 5) }
    }

    mouse.step(house, step)
  }

  while mouse.mood != :lost { mouse.step(house, step) }
}

test "a mouse that can reach no refuge goes by each for half a minute, from the nearest outward" (
  seed: u32,
  is_hurried: Bool,
) {
  var luck = Luck(seed), kinds = Kind.all.filter(kind => kind.is_refuge), bearing: F32 = 0
  refuges = [10, 14, 18].map(distance => {
    bearing += luck.between(1, 2.5)
    kind = kinds[luck.below(kinds.size)]
    size = vec2(F32(kind.width), F32(kind.height))
    corner = grid.tile_under(vec2(28, 25) + direction(bearing) * F32(distance) - size / 2)
    (kind, grid.column_of(corner), grid.row_of(corner))
  })

  house = house_with(refuges + pen)
  var mouse = penned_mouse(house, seed), seconds_lost: F32 = 0
  (near, middle, far) = (0, 1, 2)  // The refuges are numbered in the order that they were listed.
  checks: List<(F32, List<Int>)> = [
    (28, [near]),
    (35, [middle]),
    (58, [middle]),
    (69, [far]),
    (88, [far]),
    (103, []),
    (150, []),
  ]
  for (time, expected) in checks {
    step: F32 = if is_hurried { 1.0 / 30.0 } else { 1.0 / 60.0 }
    stay_lost(edit mouse, house, time - seconds_lost, step: step)
    seconds_lost = time
    expect refuges_gone_by(house, mouse) == expected
  }
}

// The teapot is fenced in as well, and there's a drum in the dining room, which is out of range.
fn fenced_house() -> House {
  fence: List<(Kind, Int, Int)> = [
    (:chair, 35, 23), (:chair, 39, 28), (:chair, 44, 24), (:chair, 40, 19),
  ]
  house_with([(Kind.teapot, 40, 24), (Kind.drum, 90, 27)] + pen + fence)
}

// The mouse gives up on the teapot, and then the chairs are gone.
fn after_giving_up() -> (Mouse, House) {
  fenced = fenced_house()
  var mouse = penned_mouse(fenced, 1)
  expect refuges_gone_by(fenced, mouse) == [number_of(fenced, :teapot)]
  stay_lost(edit mouse, fenced, 35)
  house = house_with([(:teapot, 40, 24), (:drum, 90, 27)])
  expect refuges_gone_by(house, mouse) == []
  (mouse, house)
}

test "a mouse that has given up on the teapot still rests there if it wanders in" {
  var (mouse, house) = after_giving_up()
  (mouse.body.heading, mouse.wait) = (0, 60)
  live_until(edit mouse, house, :resting)
  expect mouse.shelter == number_of(house, :teapot)
}

test "a mouse that has given up on the teapot still flees there once it knows a way" {
  var (mouse, house) = after_giving_up()
  lead_to(edit mouse, house, 42, 25)
  lead_to(edit mouse, house, 30, 30)
  fear.startle(edit mouse, 0.1)
  live_until(edit mouse, house, :fleeing)
  live_until(edit mouse, house, :resting)
  expect mouse.shelter == number_of(house, :teapot)
}

test "a mouse that has given up on the teapot goes by it again, once it has rested elsewhere" {
  var (mouse, house) = after_giving_up()
  mouse.body.displace(vec2(85.5, 29.5))
  live_until(edit mouse, house, :resting)
  expect mouse.shelter == number_of(house, :drum)

  live_until(edit mouse, house, :exploring)
  mouse.body.displace(vec2(42.5, 35.5))
  fear.come_to(edit mouse, house)
  expect mouse.mood == :lost and refuges_gone_by(house, mouse) == [number_of(house, :teapot)]
}

// Whether a mouse that's exploring here is ever drawn toward a heap on this tile.
fn is_lured(house: House, at: Vec2, heap: Tile) -> Bool {
  var mouse = mouse_at(house, at, :exploring), crumbs = Crumbs(1, floor_plan.refuges_at_nightfall)
  crumbs.drop(heap)
  for _ in 0..5000 { foraging.forage(edit mouse, 0, house, edit crumbs) }
  mouse.outing.lure == heap
}

test "a heap by the bedroom's west wall draws a mouse in the bedroom, but not one in the hall" {
  expect is_lured(House(), vec2(104.5, 80.5), tile_at(100, 80))
  expect not is_lured(House(), vec2(96.5, 80.5), tile_at(100, 80))
}

test "anywhere, a crumb draws a mouse just if there's no wall between" (seed: u32) {
  house = House()
  var luck = Luck(seed)
  for _ in 0..20 {
    at = open_point_near(house, grid.size / 2, 80, edit luck)
    heap = grid.tile_under(open_point_near(house, at, 4.5, edit luck))
    line = line_between(at, grid.center_of(heap))
    if heap == grid.tile_under(at) or line == :grazing { continue }
    expect is_lured(house, at, heap) == (line == :clear)
  }
}

test "a mouse loses a crumb's scent once a wall comes between them" {
  house = House()
  var mouse = mouse_at(house, vec2(97.5, 66.5), :exploring), crumbs = Crumbs(1, 1)
  crumbs.drop(tile_at(100, 66))
  for _ in 0..5000 { foraging.forage(edit mouse, 0, house, edit crumbs) }
  expect mouse.outing.lure == tile_at(100, 66)
  mouse.body.displace(vec2(97.5, 71.5))
  foraging.forage(edit mouse, 0, house, edit crumbs)
  expect mouse.outing.lure is none
}

// It's then on the very edge of the wall's tile.
test "a mouse that's pressed against a wall smells what's on its own side, and no more" {
  house = House()
  (heap, is_smelled) = each((tile_at(95, 80), true), (tile_at(100, 80), false))
  var mouse = mouse_at(house, vec2(97.5, 80.5), :exploring), crumbs = Crumbs(1, 1)
  mouse.body.shift(house, vec2(0.9, 0))
  expect mouse.body.at.x == 98
  crumbs.drop(heap)
  for _ in 0..5000 { foraging.forage(edit mouse, 0, house, edit crumbs) }
  expect (mouse.outing.lure == heap) == is_smelled
}

// Puts the world's only mouse down here, and lets one step go by.
fn is_frightened_at(edit world: World, at: Vec2) -> Bool {
  put_mouse(edit world, 0, mouse_at(world.house, at, :sniffing))
  world.step(longest_step)
  world.mice[0].is_frightened()
}

test "the kitten's thump is heard through a wall, but she isn't smelled through one" {
  var world = World(1, 1), is_startled = false
  world.pounce(vec2(132.5, 44.5))
  while world.kitten.is_leaping() {
    is_startled = is_frightened_at(edit world, vec2(132.5, 50.5))
  }

  expect is_startled

  world.run_for(2)
  expect not is_frightened_at(edit world, vec2(132.5, 50.5))
  expect is_frightened_at(edit world, vec2(132.5, 38.5))
}

// She's wide awake for five seconds, and smelled from 8 tiles off.
test "anywhere, the kitten is smelled just if she's in range with no wall between" (seed: u32) {
  var world = World(1, 1), luck = Luck(seed)
  world.pounce(open_point_near(world.house, grid.size / 2, 80, edit luck))
  while world.kitten.is_leaping() { world.step(longest_step) }
  for _ in 0..60 {
    at = open_point_near(world.house, world.kitten.at, 9, edit luck)
    line = line_between(at, world.kitten.at)
    if line == :grazing { continue }
    is_near = (at - world.kitten.at).length() < 8
    expect is_frightened_at(edit world, at) == (is_near and line == :clear)
  }
}
