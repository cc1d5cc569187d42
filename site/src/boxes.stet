// What a click with the Box tool means. The order and its outline both go by this.
import shading { Vec2 }
import ./furniture { Kind, Piece }
import ./grid
import ./house { House, Refusal }

pub type Intent = set_down(box: Piece) | take_away(number: Size)

pub fn intent_at(house: House, at: Vec2) -> Intent {
  if house.piece_at(grid.tile_under(at)) is some(number) and house.is_box(number) {
    return :take_away(number)
  }

  (left, top) = (first_tile(at.x, Kind.box.width), first_tile(at.y, Kind.box.height))
  :set_down(Piece { kind: :box, left, top })
}

// Where a row of tiles starts, for its middle to be nearest to this. A tie goes up and to the left.
fn first_tile(middle: F32, length: Int) -> Int {
  (middle - F32(length + 1) / 2).ceil().to_int_clamped(-length, grid.width)
}

const double_click_ms = 500.0

// The latest click or tap, by the page's clock. `box` is the one that has just been set down or
// taken, by that click or by an earlier one of the same quick run.
pub type LastClick { time: F64, pub box: Piece? }

pub fn LastClick.new() -> LastClick { LastClick { time: 0.0, box: none } }

// A click that repeats the last one is ignored, since it would undo it.
pub fn LastClick.is_repeated_by(self, at: Vec2, time: F64) -> Bool {
  @box_at(time) is some(box) and box.covers(grid.tile_under(at))
}

pub fn LastClick.move_on_to(edit self, time: F64) { (@time, @box) = (time, @box_at(time)) }

fn LastClick.box_at(self, time: F64) -> Piece? {
  if time - @time <= double_click_ms { @box } else { none }
}

pub fn reason_for(refusal: Refusal) -> Text {
  match refusal {
    :wall => "A box won't fit there. A wall is in the way."
    :in_the_way(kind) => "A box won't fit there. The {kind.label} is in the way."
    :no_more_boxes => "All {house.most_boxes} boxes are out. Click one to take it away."
  }
}

// Taking another box would lose the one that's waiting, so this never suggests it.
pub fn reason_not_put_back(refusal: Refusal) -> Text {
  "The box can't go back. " + match refusal {
    :wall => "A wall is in the way."
    :in_the_way(:box) => "Another box is in the way. Drag it aside with Move."
    :in_the_way(kind) => "The {kind.label} is in the way."
    :no_more_boxes => "All {house.most_boxes} boxes are out."
  }
}
