// One mouse's own map of the house. The map and the thread are the same thing: the mouse has one
// stitch for each tile that it knows, and nothing else to remember the house by.
//
// Other modules can only change a Chart through these methods, and none of them reaches farther
// than the mouse's whiskers.
import ./grid { Side, Spot, Tile, beside, tiles_apart }
import ./house { Ground, House }
import ./strands { turns_into }

// What the mouse found on a tile, and the piece of thread that it unwound to get there.
pub data Stitch { ground: Ground, from: Spot, to: Spot }

pub data Needlework { stitch: Stitch, is_unpicked: Bool }

// `here` is the tile that the mouse stands on. `needlework` has the changes to `stitches` that
// haven't been drawn yet, and `handed_over` is the stitches as they were before those.
pub type Chart {
  pub readonly here: Tile,
  pub readonly stitches: Map<Tile, Stitch> = Map(),
  thread_end: Spot,
  needlework: List<Needlework> = [],
  pub readonly handed_over: ProofOnly<List<Stitch>> = proof_only([]),
}
  claim turns_into(@handed_over, @needlework, @stitches.values())

pub fn Chart.new(here: Tile, spot: Spot) -> Chart {
  claim result.here == here and result.stitches.is_empty()

  Chart { here, thread_end: spot }
}

// What the mouse thinks is on a tile. It's none if the mouse has never touched it.
pub fn Chart.belief(self, tile: Tile) -> Ground? { @stitches.get(tile)?.ground }

pub fn Chart.knows(self, tile: Tile) -> Bool { @stitches.has(tile) }

// Whatever the mouse has changed its mind about was under its whiskers, and it's now right.
pub spec fn is_learned_by_touch(before: Chart, after: Chart, house: House) -> Bool {
  every tile: Tile {
    after.belief(tile) == before.belief(tile)
      or (tiles_apart(before.here, tile) <= 1 and after.belief(tile) == house.ground_at(tile))
  }
}

// All that one step of the world can do to a chart. The mouse goes at most one tile across and then
// one up or down, over open ground. It only learns what's really there, within a whisker of those
// tiles, and wherever it arrives it notices what has changed.
pub spec fn is_one_stride(before: Chart, after: Chart, house: House) -> Bool {
  (start, end) = (before.here, after.here)
  corner = grid.tile_at(grid.column_of(end), grid.row_of(start))
  tiles_apart(start, corner) <= 1
    and tiles_apart(corner, end) <= 1
    and (corner == start or (not house.is_solid(corner) and is_right_around(after, corner, house)))
    and (end == start or (not house.is_solid(end) and is_right_all_around(after, house)))
    and every tile: Tile {
      if after.belief(tile) != before.belief(tile) {
        after.belief(tile) == house.ground_at(tile)
          and (tiles_apart(start, tile) <= 1
            or tiles_apart(corner, tile) <= 1
            or tiles_apart(end, tile) <= 1)
      }
    }
}

// The mouse knows what it stands on, and has no mistakes within reach of its whiskers.
pub spec fn is_right_all_around(chart: Chart, house: House) -> Bool {
  is_right_around(chart, chart.here, house)
}

spec fn is_right_around(chart: Chart, tile: Tile, house: House) -> Bool {
  chart.belief(tile) == house.ground_at(tile)
    and every side: Side { not chart.is_wrong_about(house, beside(tile, side)) }
}

// A pup's chart. It only knows what it can feel from where it is.
pub spec fn is_newborn(chart: Chart, house: House) -> Bool {
  every tile: Tile {
    if chart.belief(tile) is some(ground) {
      tiles_apart(chart.here, tile) <= 1 and ground == house.ground_at(tile)
    }
  }
}

// Whatever else the mouse has learned, it has found no new opening, and lost none.
pub spec fn has_same_openings(before: Chart, after: Chart) -> Bool {
  every tile: Tile {
    after.belief(tile) == before.belief(tile)
      or (before.belief(tile) is none and after.belief(tile) == :solid)
  }
}

// Tries to step onto the next tile, at `spot`, and learns what's there either way.
pub fn Chart.step(edit self, house: House, side: Side, spot: Spot) -> Bool {
  spec target = beside(old @here, side)
  claim result == not house.is_solid(target)
  claim @here == if result { target } else { old @here }
  claim @belief(target) == house.ground_at(target)
  claim is_learned_by_touch(old self, self, house)

  next = beside(@here, side)
  @learn(house, next, spot)
  if house.is_solid(next) { return false }
  (@here, @thread_end) = (next, spot)
  true
}

// The mouse notices the tile under it, any obstacle beside it, and anything beside it that isn't as
// it remembers. Open floor has to be walked on to be known. Returns true if something had changed.
pub fn Chart.feel_around(edit self, house: House) -> ignorable Bool {
  claim @here == old @here and is_right_all_around(self, house)
  claim if not result and (old self).knows(@here) { has_same_openings(old self, self) }
  claim is_learned_by_touch(old self, self, house)

  var is_surprised = @is_wrong_about(house, @here)
  @learn(house, @here, @thread_end)
  for side in Side.all {
    tile = beside(@here, side)
    is_wrong = @is_wrong_about(house, tile)
    if is_wrong or house.is_solid(tile) { @learn(house, tile, @nearest_spot_of(tile)) }
    is_surprised = is_surprised or is_wrong
  }

  is_surprised
}

// The mouse is swept or carried somewhere, and learns nothing on the way.
pub fn Chart.displace(edit self, to: Tile, spot: Spot) {
  claim @here == to and identical(@stitches, old @stitches)

  (@here, @thread_end) = (to, spot)
}

// Hands over the changes to the thread since the last call, in order.
pub fn Chart.take_needlework(edit self) -> List<Needlework> {
  claim @here == old @here and identical(@stitches, old @stitches)
  claim turns_into(old @handed_over, result, @stitches.values()) and not @has_needlework()

  @handed_over = proof_only(@stitches.values())
  replace(edit @needlework, [])
}

pub fn Chart.has_needlework(self) -> Bool { not @needlework.is_empty() }

pub fn Chart.is_wrong_about(self, house: House, tile: Tile) -> Bool {
  @belief(tile) is some(ground) and ground != house.ground_at(tile)
}

fn Chart.nearest_spot_of(self, tile: Tile) -> Spot {
  grid.spot_at(grid.nearest_in(tile, grid.point_of(@thread_end), 0.02))
}

fn Chart.learn(edit self, house: House, tile: Tile, spot: Spot) {
  claim @here == old @here and @belief(tile) == house.ground_at(tile)
  claim every other: Tile { other == tile or @belief(other) == (old self).belief(other) }

  ground = house.ground_at(tile)
  if @belief(tile) == ground { return }
  stitch = Stitch { ground, from: @thread_end, to: spot }
  if @stitches.put(tile, stitch) is some(outdated) {
    @needlework.push(Needlework { stitch: outdated, is_unpicked: true })
  }

  @needlework.push(Needlework { stitch, is_unpicked: false })
}
