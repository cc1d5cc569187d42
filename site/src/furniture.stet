// The things that stand in the house. Mice have to go around most of them, but can hide in a few.
import shading { Vec2 }
import ./grid { Area, Tile }

pub table Kind | label: Str         | width: Int | height: Int | is_round: Bool | is_refuge: Bool {
  stove        | "stove"            | 18         | 7           | false          | false
  tea_table    | "tea table"        | 11         | 11          | true           | false
  dining_table | "dining table"     | 20         | 10          | false          | false
  chair        | "chair"            | 5          | 5           | false          | false
  sofa         | "sofa"             | 20         | 8           | false          | false
  armchair     | "armchair"         | 8          | 8           | false          | false
  piano        | "piano"            | 16         | 7           | false          | false
  desk         | "desk"             | 15         | 7           | false          | false
  bed          | "bed"              | 15         | 20          | false          | false
  trunk        | "trunk"            | 10         | 6           | false          | false
  fern         | "fern"             | 5          | 5           | true           | false
  teapot       | "teapot"           | 4          | 4           | true           | true
  hat          | "straw hat"        | 5          | 5           | true           | true
  basket       | "knitting basket"  | 4          | 4           | true           | true
  drum         | "toy drum"         | 4          | 4           | true           | true
  slipper      | "slipper"          | 5          | 3           | false          | true
  book         | "fallen book"      | 4          | 3           | false          | true
  hole         | "hole in the wall" | 2          | 2           | false          | true
  box          | "cardboard box"    | 4          | 4           | false          | true
}

pub data Piece { kind: Kind, left: Int, top: Int }

pub fn Piece.area(self) -> Area {
  Area { left: @left, top: @top, width: @kind.width, height: @kind.height }
}

pub fn Piece.center(self) -> Vec2 { @area().center() }

pub fn Piece.is_movable(self) -> Bool { @kind != :hole }

pub fn Piece.covers(self, tile: Tile) -> Bool {
  if not @area().has(tile) { return false }
  not @kind.is_round or (grid.center_of(tile) - @center()).length() <= F32(@kind.width) / 2
}

pub fn Piece.tiles(self) -> List<Tile> { @area().tiles().filter(tile => @covers(tile)) }
