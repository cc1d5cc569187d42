// Where things land: a crumb that's thrown, the kitten, and whatever a piece comes down on.
import shading { Vec2 }
import ./grid { Tile }
import ./house { House }

// The closest tile that a mouse could stand on.
pub fn nearest_opening(house: House, start: Tile) -> Tile {
  nearest(house, start, tile => not house.is_solid(tile))
}

// Where a crumb that's thrown comes down. It stops short of a wall or a hole, unless it starts in
// one, and then it may fall on either side.
pub fn end_of_throw(house: House, from: Vec2, to: Vec2) -> Tile {
  var end = grid.tile_under(from)
  for tile in grid.tiles_along(from, to) {
    if house.is_wall(tile) and not house.is_wall(end) { break }
    end = tile
  }

  nearest(house, end, tile => not house.is_unbroken_wall(tile))
}

// Where a mouse is swept to, when a piece comes down on this tile.
pub fn place_for_mouse(house: House, start: Tile) -> Tile {
  place_off(house, start, start, tile => not house.is_solid(tile))
}

// Where a crumb that falls on this tile comes to rest. If it was thrown from the top of a piece, it
// has come off that one too.
pub fn place_for_crumb(house: House, start: Tile, thrown_from: Tile? = none) -> Tile {
  claim house.is_bare_floor(result)

  place_off(house, start, thrown_from else start, tile => house.is_bare_floor(tile))
}

// The nearest tile that fits, for whatever comes off or out from under the pieces at `start` and
// `origin`. It's only in a sealed pocket if no tile beside them has a way out.
fn place_off(house: House, start: Tile, origin: Tile, fits: fn(Tile) -> Bool) -> Tile {
  closest = nearest(house, start, fits)
  if house.has_way_out(closest) { return closest }

  beside = house.pieces.values()
    .filter(piece => piece.covers(start) or piece.covers(origin))
    .flat_map(piece => piece.tiles())
    .flat_map(tile => grid.Side.all.map(side => grid.beside(tile, side)))
  if not beside.any(tile => fits(tile) and house.has_way_out(tile) and not house.is_wall(tile)) {
    return closest
  }

  nearest(house, start, tile => fits(tile) and house.has_way_out(tile))
}

// The wanted tile that's the fewest steps away, over any furniture but without entering a wall.
fn nearest(house: House, start: Tile, is_wanted: fn(Tile) -> Bool) -> Tile {
  var reached = Set.of([start]), waiting = Deque<Tile>()
  waiting.push_back(start)
  while waiting.pop_front() is some(tile) {
    if is_wanted(tile) { return tile }
    for side in grid.Side.all {
      next = grid.beside(tile, side)
      enters_wall = house.is_wall(next) and not house.is_wall(tile)
      leaves_hole_by_wall = house.is_unbroken_wall(next) and not house.is_unbroken_wall(tile)
      if not (enters_wall or leaves_hole_by_wall) and reached.add(next) { waiting.push_back(next) }
    }
  }

  panic("the rooms are all joined, and there isn't enough furniture to fill them")
}
