// The Box tool. What a click does and the outline that foretells it both go by `intent_at`.
import shading { Vec2 }
import ./furniture { Kind, Piece }
import ./grid
import ./house { House, Refusal }
import ./world { World }

pub type Intent = set_down(box: Piece) | take_away(number: Size)

pub fn intent_at(house: House, at: Vec2) -> Intent {
  if house.piece_at(grid.tile_under(at)) is some(number) and house.is_box(number) {
    return :take_away(number)
  }

  (left, top) = (first_tile(at.x, Kind.box.width), first_tile(at.y, Kind.box.height))
  :set_down(Piece { kind: :box, left, top })
}

// Where a row of tiles starts, for its middle to be nearest to this. A tie goes up and to the left.
fn first_tile(middle: F32, length: Int) -> Int {
  (middle - F32(length + 1) / 2).ceil().to_int_clamped(-length, grid.width)
}

// Returns the box that it sets down or takes, and fails if a box is refused.
pub fn set_down_or_take(edit world: World, at: Vec2) -> ignorable Piece {
  match intent_at(world.house, at) {
    :set_down(box) => {
      world.set_down_box(box.left, box.top)
      box
    }
    :take_away(number) => {
      box = world.house.pieces[number]
      world.take_box(number)
      box
    }
  }
}

const double_click_ms = 500.0

// The tool remembers the latest click or tap, so that the second half of a double-click doesn't
// undo the first. `just_used` is the box that was set down or taken by that click, or by an earlier
// one of the same quick run. Times are by the page's clock.
pub type BoxTool { last_click_time: F64 = 0.0, just_used: Piece? = none }

pub fn BoxTool.new() -> BoxTool { BoxTool {} }

// A key has no `click_time`. It's never ignored, and doesn't count as a click.
pub fn BoxTool.use(edit self, edit world: World, at: Vec2, click_time: F64?) {
  time = click_time else {
    set_down_or_take(edit world, at)
    return
  }

  // A click counts as the latest even if it's ignored or refused.
  (@last_click_time, @just_used) = (time, @just_used_at(time))
  if not @would_ignore(at, time) { @just_used = set_down_or_take(edit world, at) }
}

pub fn BoxTool.would_ignore(self, at: Vec2, click_time: F64) -> Bool {
  @just_used_at(click_time) is some(box) and box.covers(grid.tile_under(at))
}

fn BoxTool.just_used_at(self, time: F64) -> Piece? {
  if time - @last_click_time <= double_click_ms { @just_used } else { none }
}

pub fn reason_for(refusal: Refusal) -> Text {
  match refusal {
    :wall => "A box won't fit there. A wall is in the way."
    :in_the_way(kind) => "A box won't fit there. The {kind.label} is in the way."
    :no_more_boxes => "All {house.most_boxes} boxes are out. Click one to take it away."
  }
}

// Taking another box would lose the one that's waiting, so this never suggests it.
pub fn reason_not_put_back(refusal: Refusal) -> Text {
  "The box can't go back. " + match refusal {
    :wall => "A wall is in the way."
    :in_the_way(:box) => "Another box is in the way. Drag it aside with Move."
    :in_the_way(kind) => "The {kind.label} is in the way."
    :no_more_boxes => "All {house.most_boxes} boxes are out."
  }
}
