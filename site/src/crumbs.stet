// Where every crumb is. Other modules can only move crumbs through these methods, so the rule on
// the type holds whatever the mice and the viewer do.
import ./grid { Tile }
import ./house { House }
import ./landing

// `floor` has a count for each tile, `mouths` for each mouse and `hoards` for each refuge.
// A box's hoard is spilled when the box is taken away, and `spilled` is how many of each tile's
// crumbs came from the last such hoard.
pub type Crumbs {
  pub readonly floor: List<Size>,
  pub readonly spilled: List<Size>,
  pub readonly mouths: List<Mouthful>,
  pub readonly hoards: Map<Size, Size>,
  pub readonly eaten: Size = 0,
  pub readonly dropped: Size = 0,
} where floor.size == grid.tile_count and spilled.size == grid.tile_count
  // Every crumb that was ever dropped is on the floor, carried, hoarded or eaten.
  claim @dropped == @floor.sum() + @mouths.sum() + @hoards.values().sum() + @eaten
  // A spilled crumb is really on its tile, and no other crumb comes to count as one.
  claim every tile: Tile { @spilled[tile] <= @floor[tile] }
  claim every pub method except [spill_hoard] { @spilled.sum() <= old @spilled.sum() }

// A mouse carries one crumb at most.
pub type Mouthful = Int where 0 <= it <= 1

pub fn Crumbs.new(mouse_count: Size, hoard_count: Size) -> Crumbs {
  claim result.dropped == 0 and every refuge, _ in result.hoards { refuge < hoard_count }

  Crumbs {
    floor: List.filled(grid.tile_count, 0),
    spilled: List.filled(grid.tile_count, 0),
    mouths: List.filled(mouse_count, 0),
    hoards: Map.of_pairs(List.filled_by(hoard_count, refuge => (refuge, 0))),
  }
}

pub fn Crumbs.is_carried_by(self, mouse: Size) -> Bool { @mouths[mouse] == 1 }

pub spec fn Crumbs.lie_on_bare_floor(self, house: House) -> Bool {
  every tile: Tile { @floor[tile] == 0 or house.is_bare_floor(tile) }
}

// This is the only way for a crumb to come into the house.
pub fn Crumbs.drop(edit self, tile: Tile) {
  claim @dropped == old @dropped + 1 and @eaten == old @eaten
  claim @floor[tile] == old @floor[tile] + 1

  @floor[tile] += 1
  @dropped += 1
}

// Returns false if there's no crumb on the tile, or if the mouse already has one. Spilled crumbs
// are the last to be taken, and one that is no longer counts as spilled.
pub fn Crumbs.pick_up(edit self, mouse: Size, tile: Tile) -> ignorable Bool {
  require mouse < @mouths.size
  claim result == (old @floor[tile] > 0 and old @mouths[mouse] == 0)
  claim if result { @mouths[mouse] == 1 and @floor[tile] == old @floor[tile] - 1 }
  claim if not result { identical(self, old self) }
  claim @dropped == old @dropped and @eaten == old @eaten

  if @floor[tile] == 0 or @is_carried_by(mouse) { return false }
  @floor[tile] -= 1
  @spilled[tile] = min(@spilled[tile], @floor[tile])
  @mouths[mouse] = 1
  true
}

// The mouse's crumb, if it has one, falls on this tile.
pub fn Crumbs.let_fall(edit self, mouse: Size, tile: Tile) {
  require mouse < @mouths.size
  claim @mouths[mouse] == 0 and @floor[tile] == old @floor[tile] + old @mouths[mouse]
  claim @dropped == old @dropped and @eaten == old @eaten

  @floor[tile] += @mouths[mouse]
  @mouths[mouse] = 0
}

// The mouse's crumb, if it has one, goes into this refuge's hoard.
pub fn Crumbs.hoard(edit self, mouse: Size, refuge: Size) {
  require mouse < @mouths.size and @hoards.has(refuge)
  claim @mouths[mouse] == 0 and @hoards[refuge] == old @hoards[refuge] + old @mouths[mouse]
  claim @dropped == old @dropped and @eaten == old @eaten

  @hoards[refuge] += @mouths[mouse]
  @mouths[mouse] = 0
}

pub fn Crumbs.start_hoard(edit self, refuge: Size) {
  require not @hoards.has(refuge)

  @hoards[refuge] = 0
}

// A whole hoard is dealt out over these tiles. Taking every seventh spreads a small one too.
pub fn Crumbs.spill_hoard(edit self, refuge: Size, tiles: [Tile]) {
  require @hoards.has(refuge)
  claim @floor.sum() == old @floor.sum() + old @hoards[refuge]
  claim every tile: Tile { @spilled[tile] == @floor[tile] - old @floor[tile] }
  claim @spilled.sum() == old @hoards[refuge]
  claim every other: Size {
    @hoards.get(other) == if other == refuge { none } else { (old @hoards).get(other) }
  }

  claim every tile: Tile { @floor[tile] == old @floor[tile] or tiles.has(tile) }

  @spilled.fill(0)
  for k in 0..@hoards[refuge] {
    invariant @floor.sum() == old @floor.sum() + k and @spilled.sum() == k
    invariant every tile: Tile { @spilled[tile] == @floor[tile] - old @floor[tile] }
    invariant every tile: Tile { @floor[tile] == old @floor[tile] or tiles.has(tile) }

    landing = tiles[k * 7 % tiles.size]
    @floor[landing] += 1
    @spilled[landing] += 1
  }

  @hoards.swap_remove(refuge)
}

// What's left on the floor of the last hoard that was spilled becomes this refuge's hoard.
pub fn Crumbs.restore_hoard(edit self, refuge: Size) {
  require not @hoards.has(refuge)
  claim @hoards.get(refuge) == old @spilled.sum() and @spilled.sum() == 0
  claim @floor.sum() == old @floor.sum() - old @spilled.sum()
  claim every tile: Tile { @floor[tile] == old @floor[tile] - old @spilled[tile] }

  for tile in 0..grid.tile_count {
    invariant @floor.sum() == old @floor.sum() - @spilled[..tile].sum()
    invariant every other: Tile {
      @floor[other] == old @floor[other] - if other < tile { @spilled[other] } else { 0 }
    }

    @floor[tile] -= @spilled[tile]
  }

  @hoards[refuge] = @spilled.sum()
  @spilled.fill(0)
}

// The crumbs that furniture has come down on are pushed out from under it.
pub fn Crumbs.sweep(edit self, house: House) {
  claim @lie_on_bare_floor(house) and @are_swept_from(old self, house)

  for tile in 0..grid.tile_count {
    if @floor[tile] == 0 or house.is_bare_floor(tile) { continue }
    place = landing.place_for_crumb(house, tile)
    (buried, spilled) = (replace(edit @floor[tile], 0), replace(edit @spilled[tile], 0))
    @floor[place] += buried
    @spilled[place] += spilled
  }
}

// No count or hoard has changed, and no crumb has left a tile that's still bare floor.
pub spec fn Crumbs.are_swept_from(self, before: Crumbs, house: House) -> Bool {
  @floor.sum() == before.floor.sum()
    and @spilled.sum() == before.spilled.sum()
    and @mouths == before.mouths
    and @hoards == before.hoards
    and @eaten == before.eaten
    and @dropped == before.dropped
    and every tile: Tile {
      not house.is_bare_floor(tile) or @floor[tile] >= before.floor[tile]
    }
}

// Eats one crumb from a hoard, and returns false if there's none.
pub fn Crumbs.eat(edit self, refuge: Size) -> ignorable Bool {
  require @hoards.has(refuge)
  claim result == (old @hoards[refuge] > 0)
  claim if result {
    @eaten == old @eaten + 1 and @hoards[refuge] == old @hoards[refuge] - 1
  }

  claim if not result { identical(self, old self) }
  claim @dropped == old @dropped

  if @hoards[refuge] == 0 { return false }
  @hoards[refuge] -= 1
  @eaten += 1
  true
}

// The figures that the page shows.
pub data Tally { on_floor: Int, carried: Int, hoarded: Int, eaten: Int, dropped: Int }

pub fn Crumbs.tally(self) -> Tally {
  claim result.on_floor + result.carried + result.hoarded + result.eaten == result.dropped
  claim result.dropped == @dropped

  Tally {
    on_floor: @floor.sum(),
    carried: @mouths.sum(),
    hoarded: @hoards.values().sum(),
    eaten: @eaten,
    dropped: @dropped,
  }
}
