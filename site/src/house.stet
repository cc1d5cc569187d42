// The house as it really is, which no mouse ever sees whole.
import shading { Vec2 }
import ./floor_plan
import ./furniture { Kind, Piece }
import ./grid { Tile }

pub type Ground = floor | solid | refuge

pub const most_boxes = 8

// Why a piece can't be set down.
pub type Refusal = wall | in_the_way(Kind) | no_more_boxes

// No number is ever given to a second piece, and a box that's put back keeps its own. `bare` is the
// house without its furniture, and `ground` is the house with it. `ways_out` is worked out again
// whenever the ground changes.
pub type House {
  pub readonly pieces: Map<Size, Piece> = Map(),
  pub readonly next_number: Size,
  bare: List<Ground>,
  ground: List<Ground>,
  ways_out: List<Bool> = [],
} where bare.size == grid.tile_count and ground.size == grid.tile_count
  claim every number, _ in @pieces { number < @next_number }

pub fn House.new(pieces: [Piece] = floor_plan.pieces) -> House {
  claim every number: Size { result.pieces.get(number) == pieces.get(number) }

  var bare = List.filled(grid.tile_count, Ground.solid)
  for area in floor_plan.rooms[..] + floor_plan.doorways {
    for tile in area.tiles() { bare[tile] = :floor }
  }

  var house = House { next_number: pieces.size, bare, ground: bare }
  for number, piece in pieces { house.set_down(number, piece) }
  house.find_ways_out()
  house
}

pub fn House.ground_at(self, tile: Tile) -> Ground { @ground[tile] }
pub fn House.is_solid(self, tile: Tile) -> Bool { @ground[tile] == :solid }
pub fn House.is_bare_floor(self, tile: Tile) -> Bool { @ground[tile] == :floor }

// A hole counts as part of its wall.
pub fn House.is_wall(self, tile: Tile) -> Bool { @bare[tile] == :solid }
pub fn House.is_unbroken_wall(self, tile: Tile) -> Bool { @is_wall(tile) and @is_solid(tile) }

// Whether a mouse could walk from this tile to some refuge.
pub fn House.has_way_out(self, tile: Tile) -> Bool { @ways_out[tile] }

// The number of the piece that covers this tile.
pub fn House.piece_at(self, tile: Tile) -> Size? {
  for number, piece in @pieces {
    if piece.covers(tile) { return number }
  }

  none
}

pub fn House.refuge_at(self, tile: Tile) -> Size? {
  claim if result is some(number) { @pieces.has(number) }

  if @ground[tile] == :refuge { @piece_at(tile) } else { none }
}

// Scent goes in a straight line. Walls stop it, but doorways, holes and furniture don't.
pub fn House.carries_scent(self, from: Vec2, to: Vec2) -> Bool {
  not grid.tiles_along(from, to).any(tile => @is_unbroken_wall(tile))
}

// Moves a piece so that its corner is here. Returns false if it's there already, or won't go there.
pub fn House.move(edit self, number: Size, left: Int, top: Int) -> ignorable Bool {
  before = @pieces[number]
  after = Piece { ..before, left, top }
  if after == before or not before.is_movable() or not @has_room_for(number, after) { return false }

  for tile in before.tiles() { @ground[tile] = @bare[tile] }
  @set_down(number, after)
  @find_ways_out()
  true
}

// Moves a piece to this corner if it fits, and otherwise slides it as far that way as it will go.
pub fn House.push(edit self, number: Size, left: Int, top: Int) -> Bool {
  claim result or identical(self, old self)
  claim @next_number == old @next_number and @box_count() == old @box_count()
  claim every other: Size { @pieces.has(other) == (old @pieces).has(other) }

  if @move(number, left, top) { return true }
  var piece = @pieces[number]
  loop {
    across = Piece { ..piece, left: piece.left + (left - piece.left).clamp(-1, 1) }
    down = Piece { ..piece, top: piece.top + (top - piece.top).clamp(-1, 1) }
    piece =
      [across, down].first_where(next => next != piece and @has_room_for(number, next)) else break
  }

  @move(number, piece.left, piece.top)
}

pub fn House.box_count(self) -> Int { @pieces.count((_, piece) => piece.kind == :box) }

// It's none if another box could go here.
pub fn House.refusal_of(self, box: Piece) -> Refusal? {
  if @box_count() >= most_boxes { :no_more_boxes } else { @obstacle_to(@next_number, box) }
}

// Returns the new box's number.
pub fn House.add_box(edit self, left: Int, top: Int) -> ignorable Size {
  spec wanted = Piece { kind: :box, left, top }
  claim succeeds == (old @box_count() < 8 and (old self).has_room_for(old @next_number, wanted))
  claim if fails { identical(self, old self) } else { @pieces.get(result) == wanted }

  number = @next_number
  @admit_box(number, Piece { kind: :box, left, top })
  number
}

// Sets down a box that was removed, under the number that it had.
pub fn House.restore_box(edit self, number: Size, box: Piece) {
  require number < @next_number and not @pieces.has(number)
  claim succeeds == (old @box_count() < 8 and (old self).has_room_for(old @next_number, box))
  claim if fails { identical(self, old self) } else { @pieces.get(number) == box }

  @admit_box(number, box)
}

// A new number is only used up if the box is let in.
fn House.admit_box(edit self, number: Size, box: Piece) {
  if @refusal_of(box) is some(refusal) { fail refusal }
  @next_number = max(@next_number, number + 1)
  @set_down(number, box)
  @find_ways_out()
}

pub fn House.is_box(self, number: Size) -> Bool { @pieces.get(number)?.kind == :box }

// Returns the tiles that it leaves bare.
pub fn House.remove_box(edit self, number: Size) -> ignorable List<Tile> {
  require @is_box(number)
  claim every other: Size {
    @pieces.get(other) == if other == number { none } else { (old @pieces).get(other) }
  }

  claim @box_count() == old @box_count() - 1
  claim every tile in result { @is_bare_floor(tile) }
  claim every tile in result { (old @pieces)[number].covers(tile) }
  claim every tile: Tile { not (old self).is_bare_floor(tile) or @is_bare_floor(tile) }

  tiles = @pieces[number].tiles()
  for tile in tiles { @ground[tile] = :floor }
  @pieces.swap_remove(number)
  @find_ways_out()
  tiles
}

fn House.set_down(edit self, number: Size, piece: Piece) {
  proved require number < @next_number

  @pieces[number] = piece
  for tile in piece.tiles() {
    @ground[tile] = if piece.kind.is_refuge { :refuge } else { :solid }
  }
}

fn House.find_ways_out(edit self) {
  @ways_out = @ground.map(ground => ground == :refuge)
  var waiting =
    @pieces.values().filter(piece => piece.kind.is_refuge).flat_map(piece => piece.tiles())
  while waiting.pop() is some(tile) {
    for side in grid.Side.all {
      next = grid.beside(tile, side)
      if @is_solid(next) or @ways_out[next] { continue }
      @ways_out[next] = true
      waiting.push(next)
    }
  }
}

fn House.has_room_for(self, number: Size, piece: Piece) -> Bool {
  @obstacle_to(number, piece) is none
}

fn House.obstacle_to(self, number: Size, piece: Piece) -> Refusal? {
  area = piece.area()
  if not area.is_on_grid() or area.tiles().any(tile => @is_wall(tile)) { return :wall }
  for other_number, other in @pieces {
    if other_number != number and other.area().overlaps(area) { return :in_the_way(other.kind) }
  }

  none
}
