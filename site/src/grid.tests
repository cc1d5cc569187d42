test "a tile's center is on that tile" (tile: Tile) { expect tile_under(center_of(tile)) == tile }

test "a step doesn't wrap around the edge of the grid" {
  corner = tile_at(width - 1, 0)
  expect beside(corner, :east) == corner and beside(corner, :north) == corner
  expect beside(corner, :west) == tile_at(width - 2, 0)
  expect beside(corner, :south) == tile_at(width - 1, 1)
}

test "an area lists just the tiles that it has" (tile: Tile) {
  area = Area { left: 0, top: 0, width: 3, height: 2 }
  expect area.tiles().size == 6
  expect area.tiles().has(tile) == area.has(tile)
}

test "areas that only touch don't overlap" {
  area = Area { left: 4, top: 4, width: 3, height: 2 }
  expect area.overlaps(Area { ..area, left: 6, top: 5 })
  expect not area.overlaps(Area { ..area, left: 7 }) and not area.overlaps(Area { ..area, top: 2 })
}

test "a point survives being packed" {
  expect point_of(spot_at(vec2(159.75, 99.5))) == vec2(159.75, 99.5)
  expect point_of(spot_at(vec2(-4, 0.25))) == vec2(0, 0.25)
}

test "a line's tiles are joined, and are those that it passes over" (start: Spot, end: Spot) {
  (from, to) = (point_of(start), point_of(end))
  tiles = tiles_along(from, to)
  expect tiles.first() == tile_under(from) and tiles.last() == tile_under(to)
  expect tiles.size == tiles_apart(tile_under(from), tile_under(to)) + 1
  for i in 1..tiles.size { expect tiles_apart(tiles[i - 1], tiles[i]) == 1 }
  for k in 0..=500 {
    point = from.mix(to, F32(k) / 500)
    expect tiles.any(tile => (point - center_of(tile)).max_abs_component() < 0.501)
  }
}
