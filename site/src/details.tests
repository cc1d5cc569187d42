// The small and the fleeting things in the picture. Each tab starts paused, so that its world is
// exactly `World.at_nightfall()`.
import math { tau }
import shading { direction, vec2 }
import test_tabs { BrowserTab, TestColor, becomes_true, css, wait }
import ./draw/morsels
import ./floor_plan { basket }
import ./furniture { Piece }
import ./grid
import ./tabs {
  brightness, click_at, color_on, colors_near, figures, is_golden, look, magnified_color, magnify,
  open_house, play_for,
}
import ./world { World }

with test_tabs

// Waits for the camera to drift until the followed mouse is in the middle, and looks all around it.
fn shows_crumb_at_nose(tab: BrowserTab) -> Bool {
  wait(4s)
  look(tab)
  offsets = List.filled_by(24, k => direction(F32(k) * tau / 24) * 0.72)
  offsets.any(offset => is_golden(magnified_color(tab, grid.size / 2, offset)))
}

test "a mouse is drawn with a crumb at its nose only while it carries one" {
  set_time_limit(10m)
  blue =
    World.at_nightfall().mice.filter(mouse => mouse.home == basket and mouse.mood == :exploring)
  at = (blue.max_by(mouse => mouse.outing.nerve) else panic("one of them is exploring")).body.at
  tab = open_house(is_paused: true)
  tab.click("Follow")
  click_at(tab, F64(at.x), F64(at.y))
  magnify(tab, at)
  expect not shows_crumb_at_nose(tab)

  // It's in the middle of the canvas now. Once it has a crumb, it's left to run clear of the rest.
  tab.click("Crumbs")
  click_at(tab, 80.0, 50.0)
  tab.click("Play")
  expect becomes_true(5s, () => tab.has_text(css(".followed p"), "Racing home with a crumb."))
  play_for(tab, 1s)
  expect tab.has_text(css(".followed p"), "Racing home with a crumb.")
  expect shows_crumb_at_nose(tab)
}

// A crumb is golden, like the hat and its blossom, so this looks for what has changed.
test "crumbs that are dropped on the straw hat are counted, and are seen around it" {
  set_time_limit(10m)
  middle = vec2(83.5, 78.5)
  var world = World.at_nightfall()
  before = world.crumbs.floor
  world.scatter(middle, 40, 3.5)
  heaps = grid.Area { left: 78, top: 73, width: 11, height: 11 }.tiles()
    .filter(tile => world.crumbs.floor[tile] > before[tile])

  tab = open_house(is_paused: true)
  on_floor = figures(tab, ".ledger")[0]
  bare = heaps.map(tile => colors_on_tile(tab, tile))
  tab.click("Crumbs")
  click_at(tab, F64(middle.x), F64(middle.y))
  look(tab)
  expect figures(tab, ".ledger")[0] == on_floor + 40 and heaps.size >= 8
  for k, tile in heaps { expect colors_on_tile(tab, tile) != bare[k] }
}

fn colors_on_tile(tab: BrowserTab, tile: grid.Tile) -> List<TestColor> {
  (x, y) = (F64(grid.column_of(tile)) + 0.1, F64(grid.row_of(tile)) + 0.1)
  List.filled_by(25, k => color_on(tab, x + F64(k % 5) * 0.2, y + F64(k / 5) * 0.2))
}

// Drops crumbs on the middle of each of these pieces, and counts those beside them that can't be
// seen. The window is doubled, since a crumb is only a third of a tile across.
fn count_hidden_crumbs(pieces: [Piece]) -> Int {
  var world = World.at_nightfall(), beside = Set<grid.Tile>()
  tab = open_house(is_paused: true)
  tab.click("Crumbs")
  for piece in pieces {
    middle = piece.center() + 0.25
    click_at(tab, F64(middle.x), F64(middle.y))
    world.scatter(middle, 40, 3.5)
    for tile in piece.tiles() {
      for side in grid.Side.all { beside.add(grid.beside(tile, side)) }
    }
  }

  tab.resize(1840, 1000)
  wait(50ms)
  look(tab)
  var crumbs = List<morsels.Morsel>()
  for tile in beside { crumbs.append(morsels.on_tile(tile, world.crumbs)) }
  expect crumbs.size > pieces.size * 10
  crumbs.count(crumb => not colors_near(tab, crumb.at * 2).any(is_golden))
}

test "no crumb that rolls off any piece or hole is hidden by it" {
  set_time_limit(10m)
  expect count_hidden_crumbs(floor_plan.pieces) == 0
}

fn is_green(color: TestColor) -> Bool { color.g > color.r + 20 and color.g > color.b + 10 }

test "a knot is drawn where a mouse has felt a wall, and nowhere around it" {
  set_time_limit(10m)

  // A green mouse has crept farther than the others along the dining room's south wall.
  strands = World.at_nightfall().mice.flat_map(mouse => mouse.strands())
  along_wall = strands.filter(strand => 60 < strand.to.x < 75 and 46 <= strand.to.y < 47)
  knot = along_wall.max_by(strand => strand.to.x) else panic("mice live in that wall")
  expect knot.is_knot and knot.to.x > 70

  tab = open_house(is_paused: true)
  magnify(tab, knot.to)
  look(tab)
  expect is_green(magnified_color(tab, knot.to, vec2(0, 0.03)))
  for offset in [vec2(0.3, 0), vec2(-0.3, 0), vec2(0, 0.3), vec2(0, -0.3), vec2(1, 0)] {
    expect not is_green(magnified_color(tab, knot.to, offset))
  }
}

// The brightness of each pixel of the floor, from 6 to 18 tiles south of where the kitten will
// land. She comes from the west, so she never crosses those herself.
fn floor_to_the_south(tab: BrowserTab) -> List<Int> {
  look(tab)
  List.filled_by(60, k => brightness(color_on(tab, 150.0, 62.1 + F64(k) * 0.2)))
}

// How far from her the floor has brightened the most, in tiles. It's none if it hardly has.
fn ring_radius(tab: BrowserTab, bare: [Int]) -> F64? {
  now = floor_to_the_south(tab)
  (gain, k) = try List.filled_by(60, k => (now[k] - bare[k], k)).max()
  if gain > 30 { 6.1 + F64(k) * 0.2 } else { none }
}

test "a ring spreads from where the kitten lands, as far as the fright does, and is gone" {
  set_time_limit(10m)
  tab = open_house(is_paused: true)
  bare = floor_to_the_south(tab)
  tab.click("Kitten")
  click_at(tab, 150.0, 56.0)

  // The leap takes 0.6 seconds, and the ring takes as long again to go 16 tiles.
  play_for(tab, 550ms)
  expect ring_radius(tab, bare) is none
  play_for(tab, 200ms)
  expect ring_radius(tab, bare) is some(radius) and 7.0 < radius < 9.0
  play_for(tab, 350ms)
  expect ring_radius(tab, bare) is some(radius) and 13.5 < radius < 15.5
  play_for(tab, 150ms)
  expect ring_radius(tab, bare) is none
}
