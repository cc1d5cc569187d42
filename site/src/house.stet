// The house as it really is, which no mouse ever sees whole.
import shading { Vec2 }
import ./floor_plan
import ./furniture { Kind, Piece }
import ./grid { Tile }

pub type Ground = floor | solid | refuge

pub const most_boxes = 8

// Why a piece can't be set down.
pub type Refusal = wall | in_the_way(Kind) | no_more_boxes

// No number is ever given to a second piece, and a box that's put back keeps its own. `bare` is the
// house without its furniture, and `ground` is the house with it. `has_way_out` is true of each
// tile from which a mouse could walk to some refuge.
pub type House {
  pub readonly pieces: Map<Size, Piece> = Map(),
  pub readonly next_number: Size,
  bare: List<Ground>,
  ground: List<Ground>,
  has_way_out: List<Bool> = [],
} where bare.size == grid.tile_count and ground.size == grid.tile_count
  claim every number, _ in @pieces { number < @next_number }

pub fn House.new(pieces: [Piece] = floor_plan.pieces) -> House {
  claim every number: Size { result.pieces.get(number) == pieces.get(number) }

  var bare = List.filled(grid.tile_count, Ground.solid)
  for area in floor_plan.rooms[..] + floor_plan.doorways {
    for tile in area.tiles() { bare[tile] = :floor }
  }

  var house = House { next_number: pieces.size, bare, ground: bare }
  for number, piece in pieces { house.set_down(number, piece) }
  house.find_ways_out()
  house
}

pub fn House.ground_at(self, tile: Tile) -> Ground { @ground[tile] }
pub fn House.is_solid(self, tile: Tile) -> Bool { @ground[tile] == :solid }
pub fn House.is_bare_floor(self, tile: Tile) -> Bool { @ground[tile] == :floor }

// A hole counts as part of its wall.
pub fn House.is_wall(self, tile: Tile) -> Bool { @bare[tile] == :solid }
fn House.is_unbroken_wall(self, tile: Tile) -> Bool { @is_wall(tile) and @is_solid(tile) }

// The number of the piece that covers this tile.
pub fn House.piece_at(self, tile: Tile) -> Size? {
  for number, piece in @pieces {
    if piece.covers(tile) { return number }
  }

  none
}

pub fn House.refuge_at(self, tile: Tile) -> Size? {
  claim if result is some(number) { @pieces.has(number) }

  if @ground[tile] == :refuge { @piece_at(tile) } else { none }
}

// Scent goes in a straight line. Walls stop it, but doorways, holes and furniture don't.
pub fn House.carries_scent(self, from: Vec2, to: Vec2) -> Bool {
  not grid.tiles_along(from, to).any(tile => @is_unbroken_wall(tile))
}

// Moves a piece so that its corner is here. Returns false if it's there already, or won't go there.
pub fn House.move(edit self, number: Size, left: Int, top: Int) -> ignorable Bool {
  before = @pieces[number]
  after = Piece { ..before, left, top }
  if after == before or not before.is_movable() or not @has_room_for(number, after) { return false }

  for tile in before.tiles() { @ground[tile] = @bare[tile] }
  @set_down(number, after)
  @find_ways_out()
  true
}

// Moves a piece to this corner if it fits, and otherwise slides it as far that way as it will go.
pub fn House.push(edit self, number: Size, left: Int, top: Int) -> Bool {
  claim result or identical(self, old self)
  claim @next_number == old @next_number and @box_count() == old @box_count()
  claim every other: Size { @pieces.has(other) == (old @pieces).has(other) }

  if @move(number, left, top) { return true }
  var piece = @pieces[number]
  loop {
    across = Piece { ..piece, left: piece.left + (left - piece.left).clamp(-1, 1) }
    down = Piece { ..piece, top: piece.top + (top - piece.top).clamp(-1, 1) }
    piece =
      [across, down].first_where(next => next != piece and @has_room_for(number, next)) else break
  }

  @move(number, piece.left, piece.top)
}

pub fn House.box_count(self) -> Int { @pieces.count((_, piece) => piece.kind == :box) }

// It's none if another box could go here.
pub fn House.refusal_of(self, box: Piece) -> Refusal? {
  if @box_count() >= most_boxes { :no_more_boxes } else { @obstacle_to(@next_number, box) }
}

// Returns the new box's number.
pub fn House.add_box(edit self, left: Int, top: Int) -> ignorable Size {
  spec wanted = Piece { kind: :box, left, top }
  claim succeeds == (old @box_count() < 8 and (old self).has_room_for(old @next_number, wanted))
  claim if fails { identical(self, old self) } else { @pieces.get(result) == wanted }

  box = Piece { kind: :box, left, top }
  if @refusal_of(box) is some(refusal) { fail refusal }
  number = @next_number
  @next_number += 1
  @set_down(number, box)
  @find_ways_out()
  number
}

// Sets down a box that was removed, under the number that it had.
pub fn House.restore_box(edit self, number: Size, box: Piece) {
  require number < @next_number and not @pieces.has(number)
  claim succeeds == (old @box_count() < 8 and (old self).has_room_for(old @next_number, box))
  claim if fails { identical(self, old self) } else { @pieces.get(number) == box }

  if @refusal_of(box) is some(refusal) { fail refusal }
  @set_down(number, box)
  @find_ways_out()
}

pub fn House.is_box(self, number: Size) -> Bool { @pieces.get(number)?.kind == :box }

// Returns the tiles that it leaves bare.
pub fn House.remove_box(edit self, number: Size) -> ignorable List<Tile> {
  require @is_box(number)
  claim every other: Size {
    @pieces.get(other) == if other == number { none } else { (old @pieces).get(other) }
  }

  claim @box_count() == old @box_count() - 1
  claim every tile in result { @is_bare_floor(tile) }
  claim every tile in result { (old @pieces)[number].covers(tile) }
  claim every tile: Tile { not (old self).is_bare_floor(tile) or @is_bare_floor(tile) }

  tiles = @pieces[number].tiles()
  for tile in tiles { @ground[tile] = :floor }
  @pieces.swap_remove(number)
  @find_ways_out()
  tiles
}

fn House.set_down(edit self, number: Size, piece: Piece) {
  proved require number < @next_number

  @pieces[number] = piece
  for tile in piece.tiles() {
    @ground[tile] = if piece.kind.is_refuge { :refuge } else { :solid }
  }
}

fn House.find_ways_out(edit self) {
  @has_way_out = @ground.map(ground => ground == :refuge)
  var waiting =
    @pieces.values().filter(piece => piece.kind.is_refuge).flat_map(piece => piece.tiles())
  while waiting.pop() is some(tile) {
    for side in grid.Side.all {
      next = grid.beside(tile, side)
      if @is_solid(next) or @has_way_out[next] { continue }
      @has_way_out[next] = true
      waiting.push(next)
    }
  }
}

fn House.has_room_for(self, number: Size, piece: Piece) -> Bool {
  @obstacle_to(number, piece) is none
}

fn House.obstacle_to(self, number: Size, piece: Piece) -> Refusal? {
  area = piece.area()
  if not area.is_on_grid() or area.tiles().any(tile => @is_wall(tile)) { return :wall }
  for other_number, other in @pieces {
    if other_number != number and other.area().overlaps(area) { return :in_the_way(other.kind) }
  }

  none
}

// The closest tile that a mouse could stand on.
pub fn House.nearest_opening(self, start: Tile) -> Tile {
  @nearest(start, tile => not @is_solid(tile))
}

// Where a crumb that's thrown comes down. It stops short of a wall or a hole, unless it starts in
// one, and then it may fall on either side.
pub fn House.end_of_throw(self, from: Vec2, to: Vec2) -> Tile {
  var end = grid.tile_under(from)
  for tile in grid.tiles_along(from, to) {
    if @is_wall(tile) and not @is_wall(end) { break }
    end = tile
  }

  @nearest(end, tile => not @is_unbroken_wall(tile))
}

// Where a mouse is swept to, when a piece comes down on this tile.
pub fn House.place_for_mouse(self, start: Tile) -> Tile {
  @place_off(start, start, tile => not @is_solid(tile))
}

// Where a crumb that falls on this tile comes to rest. If it was thrown from the top of a piece, it
// has come off that one too.
pub fn House.place_for_crumb(self, start: Tile, thrown_from: Tile? = none) -> Tile {
  claim @is_bare_floor(result)

  @place_off(start, thrown_from else start, tile => @is_bare_floor(tile))
}

// The nearest tile that fits, for whatever comes off or out from under the pieces at `start` and
// `origin`. It's only in a sealed pocket if no tile beside them has a way out.
fn House.place_off(self, start: Tile, origin: Tile, fits: fn(Tile) -> Bool) -> Tile {
  nearest = @nearest(start, fits)
  if @has_way_out[nearest] { return nearest }

  beside = @pieces.values()
    .filter(piece => piece.covers(start) or piece.covers(origin))
    .flat_map(piece => piece.tiles())
    .flat_map(tile => grid.Side.all.map(side => grid.beside(tile, side)))
  if not beside.any(tile => fits(tile) and @has_way_out[tile] and not @is_wall(tile)) {
    return nearest
  }

  @nearest(start, tile => fits(tile) and @has_way_out[tile])
}

// The wanted tile that's the fewest steps away, over any furniture but without entering a wall.
fn House.nearest(self, start: Tile, is_wanted: fn(Tile) -> Bool) -> Tile {
  var reached = Set.of([start]), waiting = Deque<Tile>()
  waiting.push_back(start)
  while waiting.pop_front() is some(tile) {
    if is_wanted(tile) { return tile }
    for side in grid.Side.all {
      next = grid.beside(tile, side)
      enters_wall = @is_wall(next) and not @is_wall(tile)
      leaves_hole_by_wall = @is_unbroken_wall(next) and not @is_unbroken_wall(tile)
      if not (enters_wall or leaves_hole_by_wall) and reached.add(next) { waiting.push_back(next) }
    }
  }

  panic("the rooms are all joined, and there isn't enough furniture to fill them")
}
