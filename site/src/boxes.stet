// What a click with the Box tool means. The order and its outline both go by this.
import shading { Vec2 }
import ./furniture { Kind, Piece }
import ./grid
import ./house { House, Refusal }

pub type Intent = set_down(box: Piece) | take_away(number: Size)

pub fn intent_at(house: House, at: Vec2) -> Intent {
  if house.piece_at(grid.tile_under(at)) is some(number) and house.is_box(number) {
    return :take_away(number)
  }

  (left, top) = (first_tile(at.x, Kind.box.width), first_tile(at.y, Kind.box.height))
  :set_down(Piece { kind: :box, left, top })
}

// Where a row of tiles starts, for its middle to be nearest to this. A tie goes up and to the left.
fn first_tile(middle: F32, length: Int) -> Int {
  (middle - F32(length + 1) / 2).ceil().to_int_clamped(-length, grid.width)
}

pub fn reason_for(refusal: Refusal) -> Text {
  match refusal {
    :wall => "A box won't fit there. A wall is in the way."
    :in_the_way(kind) => "A box won't fit there. The {kind.label} is in the way."
    :no_more_boxes => "All {house.most_boxes} boxes are out. Click one to take it away."
  }
}

// Taking another box would lose the one that's waiting, so this never suggests it.
pub fn reason_not_put_back(refusal: Refusal) -> Text {
  "The box can't go back. " + match refusal {
    :wall => "A wall is in the way."
    :in_the_way(:box) => "Another box is in the way. Drag it aside with Move."
    :in_the_way(kind) => "The {kind.label} is in the way."
    :no_more_boxes => "All {house.most_boxes} boxes are out."
  }
}
