// The house stands on a grid of square tiles. Lengths are measured in tiles, x runs right and y
// runs down.
import shading { Vec2, vec2 }

pub const width = 160
pub const height = 100
pub const tile_count = width * height
pub const size = vec2(width, height)

// Tiles are numbered in rows from the top left.
pub type Tile = Int where 0 <= it < tile_count

pub type Side = east | south | west | north

// The nearest tile to this column and row.
pub fn tile_at(column: Int, row: Int) -> Tile {
  row.clamp(0, height - 1) * width + column.clamp(0, width - 1)
}

pub fn column_of(tile: Tile) -> Int { tile % width }
pub fn row_of(tile: Tile) -> Int { tile / width }

pub fn tile_under(point: Vec2) -> Tile {
  tile_at(point.x.to_int_clamped(0, width - 1), point.y.to_int_clamped(0, height - 1))
}

pub fn center_of(tile: Tile) -> Vec2 { vec2(F32(column_of(tile)) + 0.5, F32(row_of(tile)) + 0.5) }

// The next tile on this side. At the edge of the grid, that's the tile itself.
pub fn beside(tile: Tile, side: Side) -> Tile {
  claim tiles_apart(tile, result) <= 1
  claim if side is :east | :west {
    row_of(result) == row_of(tile)
  } else {
    column_of(result) == column_of(tile)
  }

  match side {
    :east => if column_of(tile) < width - 1 { tile + 1 } else { tile }
    :south => if row_of(tile) < height - 1 { tile + width } else { tile }
    :west => if column_of(tile) > 0 { tile - 1 } else { tile }
    :north => if row_of(tile) > 0 { tile - width } else { tile }
  }
}

// The side of a tile that its neighbor is on.
pub fn side_toward(tile: Tile, neighbor: Tile) -> Side {
  claim if tiles_apart(tile, neighbor) == 1 { beside(tile, result) == neighbor }

  match neighbor - tile {
    1 => :east
    -1 => :west
    else => if neighbor > tile { :south } else { :north }
  }
}

// How many steps it takes to get from one tile to the other, if nothing is in the way.
pub fn tiles_apart(a: Tile, b: Tile) -> Int {
  (column_of(a) - column_of(b)).abs() + (row_of(a) - row_of(b)).abs()
}

// The tiles that a straight line passes over, in order. Each shares a side with the one before.
pub fn tiles_along(from: Vec2, to: Vec2) -> List<Tile> {
  (end, way) = (tile_under(to), to - from)
  var tile = tile_under(from), tiles: List<Tile> = [tile]
  while tile != end {
    across = (column_of(end) - column_of(tile)).clamp(-1, 1)
    down = (row_of(end) - row_of(tile)).clamp(-1, 1)

    // The line leaves by one of the two sides that meet at this corner.
    to_corner = center_of(tile) + vec2(F32(across), F32(down)) / 2 - from
    is_across = across != 0 and (to_corner.x * way.y).abs() < (to_corner.y * way.x).abs()
    tile += if down == 0 or is_across { across } else { down * width }
    tiles.push(tile)
  }

  tiles
}

// A rectangle of whole tiles.
pub data Area { left: Int, top: Int, width: Int, height: Int }

pub fn Area.right(self) -> Int { @left + @width }
pub fn Area.bottom(self) -> Int { @top + @height }
pub fn Area.size(self) -> Vec2 { vec2(F32(@width), F32(@height)) }
pub fn Area.center(self) -> Vec2 { vec2(F32(@left), F32(@top)) + @size() / 2 }

pub fn Area.grown_by(self, tiles: Int) -> Area {
  Area {
    left: @left - tiles,
    top: @top - tiles,
    width: @width + tiles * 2,
    height: @height + tiles * 2,
  }
}

pub fn Area.has(self, tile: Tile) -> Bool {
  @left <= column_of(tile) < @right() and @top <= row_of(tile) < @bottom()
}

pub fn Area.overlaps(self, other: Area) -> Bool {
  @left < other.right()
    and other.left < @right()
    and @top < other.bottom()
    and other.top < @bottom()
}

pub fn Area.is_on_grid(self) -> Bool {
  @left >= 0 and @top >= 0 and @right() <= width and @bottom() <= height
}

pub fn Area.tiles(self) -> List<Tile> {
  var tiles = List<Tile>()
  for row in @top..@bottom() {
    for column in @left..@right() { tiles.push(tile_at(column, row)) }
  }

  tiles
}

// A point in the house, to a small fraction of a tile. The mice remember up to a million of these,
// so each is packed into one number.
pub type Spot = Int where 0 <= it < tile_count * spots_per_tile * spots_per_tile

const spots_per_tile = 128
const spots_across = width * spots_per_tile

pub fn spot_at(point: Vec2) -> Spot {
  fine = point * spots_per_tile
  fine.y.to_int_clamped(0, height * spots_per_tile - 1) * spots_across
    + fine.x.to_int_clamped(0, spots_across - 1)
}

pub fn point_of(spot: Spot) -> Vec2 {
  vec2(F32(spot % spots_across), F32(spot / spots_across)) / spots_per_tile
}

// The point of a tile that's nearest to `point`, and at least `margin` inside its edges.
pub fn nearest_in(tile: Tile, point: Vec2, margin: F32) -> Vec2 {
  reach = vec2(0.5 - margin, 0.5 - margin)
  point.max(center_of(tile) - reach).min(center_of(tile) + reach)
}
