// The house as it is at nightfall. Whatever isn't a room or a doorway is wall.
import ./furniture { Piece }
import ./grid { Area }

pub const kitchen = Area { left: 3, top: 3, width: 49, height: 43 }
pub const dining_room = Area { left: 54, top: 3, width: 58, height: 43 }
pub const study = Area { left: 114, top: 3, width: 43, height: 43 }
pub const parlor = Area { left: 3, top: 48, width: 65, height: 49 }
pub const hall = Area { left: 70, top: 48, width: 28, height: 49 }
pub const bedroom = Area { left: 100, top: 48, width: 57, height: 49 }

pub const rooms = [kitchen, dining_room, study, parlor, hall, bedroom]

pub const doorways = [
  Area { left: 52, top: 14, width: 2, height: 12 },
  Area { left: 112, top: 26, width: 2, height: 11 },
  Area { left: 12, top: 46, width: 11, height: 2 },
  Area { left: 76, top: 46, width: 16, height: 2 },
  Area { left: 142, top: 46, width: 10, height: 2 },
  Area { left: 68, top: 68, width: 2, height: 14 },
  Area { left: 98, top: 58, width: 2, height: 11 },
]

// The refuges come first among the pieces. This doesn't count boxes, which get later numbers.
pub const refuges_at_nightfall = 11

pub const pieces: List<Piece> = [
  Piece { kind: :teapot, left: 25, top: 24 },
  Piece { kind: :drum, left: 90, top: 27 },
  Piece { kind: :book, left: 135, top: 24 },
  Piece { kind: :basket, left: 25, top: 71 },
  Piece { kind: :hat, left: 81, top: 76 },
  Piece { kind: :slipper, left: 120, top: 74 },
  Piece { kind: :hole, left: 56, top: 46 },
  Piece { kind: :hole, left: 121, top: 46 },
  Piece { kind: :hole, left: 54, top: 97 },
  Piece { kind: :hole, left: 112, top: 8 },
  Piece { kind: :hole, left: 157, top: 58 },
  Piece { kind: :stove, left: 3, top: 3 },
  Piece { kind: :tea_table, left: 38, top: 5 },
  Piece { kind: :chair, left: 5, top: 38 },
  Piece { kind: :dining_table, left: 61, top: 11 },
  Piece { kind: :chair, left: 64, top: 5 },
  Piece { kind: :chair, left: 73, top: 5 },
  Piece { kind: :chair, left: 66, top: 23 },
  Piece { kind: :fern, left: 105, top: 40 },
  Piece { kind: :desk, left: 140, top: 3 },
  Piece { kind: :chair, left: 148, top: 11 },
  Piece { kind: :piano, left: 28, top: 48 },
  Piece { kind: :sofa, left: 6, top: 89 },
  Piece { kind: :armchair, left: 49, top: 67 },
  Piece { kind: :fern, left: 4, top: 50 },
  Piece { kind: :fern, left: 71, top: 50 },
  Piece { kind: :bed, left: 140, top: 77 },
  Piece { kind: :trunk, left: 101, top: 91 },
]
