// What the viewer can ask of the world. The page's handlers queue these for the next frame.
import shading { Vec2 }
import ./boxes { LastClick }
import ./furniture { Piece }
import ./house { Refusal }
import ./world { World }

pub type Order =
  | push(piece: Size, left: Int, top: Int)
  | scatter(at: Vec2, count: Size, spread: F32)
  | pounce(at: Vec2)
  | follow(at: Vec2)
  | stop_following
  | use_box(at: Vec2)  // By a key, which is never ignored.
  | click_box(at: Vec2, time: F64)
  | put_back

// It fails if a box is refused.
pub fn carry_out(edit world: World, order: Order, edit last_click: LastClick) {
  match order {
    :push(piece, left, top) => world.push(piece, left, top)
    :scatter(at, count, spread) => world.scatter(at, count, spread)
    :pounce(at) => world.pounce(at)
    :follow(at) => world.follow(at)
    :stop_following => world.stop_following()
    :use_box(at) => use_box(edit world, at)
    :click_box(at, time) => {
      is_repeat = last_click.is_repeated_by(at, time)
      last_click.move_on_to(time)
      if not is_repeat { last_click.box = use_box(edit world, at) }
    }
    :put_back => world.put_back()
  }
}

// Returns the box that it sets down or takes.
fn use_box(edit world: World, at: Vec2) -> ignorable Piece {
  match boxes.intent_at(world.house, at) {
    :set_down(box) => {
      world.set_down_box(box.left, box.top)
      box
    }
    :take_away(number) => {
      box = world.house.pieces[number]
      world.take_box(number)
      box
    }
  }
}

pub fn why_refused(order: Order, refusal: Refusal) -> Text {
  if order is :put_back { boxes.reason_not_put_back(refusal) } else { boxes.reason_for(refusal) }
}
