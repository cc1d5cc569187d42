import ./floor_plan { trunk }
import ./grid { tile_at }
import ./helpers { number_of }

test "every piece starts where it has room, and the refuges come first" {
  house = House()
  for number, piece in house.pieces {
    expect not piece.is_movable() or house.has_room_for(number, piece)
    expect piece.kind.is_refuge == (number < floor_plan.refuges_at_nightfall)
  }
}

test "a moved trunk frees the floor where it was, and blocks it where it is" {
  var house = House()
  expect house.ground_at(tile_at(101, 91)) == :solid
  expect house.move(trunk, 104, 52)
  expect house.ground_at(tile_at(101, 91)) == :floor
  expect house.piece_at(tile_at(113, 57)) == trunk and house.is_solid(tile_at(113, 57))
  expect house.ground_at(tile_at(114, 57)) == :floor
}

test "furniture won't go into a wall, onto other furniture or out of the house" {
  var house = House()
  expect not house.move(trunk, 95, 80)
  expect not house.move(trunk, 131, 80)
  expect not house.move(trunk, -40, 500)
  expect not house.move(number_of(house, :hole), 110, 60)
  expect house == House()
}

test "furniture that's pushed at a wall slides along it" {
  var house = House()
  expect house.push(trunk, 96, 80)
  expect house.pieces[trunk] == Piece { kind: :trunk, left: 100, top: 80 }
  expect not house.push(trunk, 96, 80)
}

test "however things are moved, the ground agrees with the pieces" (moves: List<(u8, Tile)>) {
  var house = House()
  for (number, to) in moves {
    house.move(Int(number) % house.pieces.size, grid.column_of(to), grid.row_of(to))
  }

  expect house == House(house.pieces.values())
}
