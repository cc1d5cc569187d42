// What the viewer can ask of the world. The page's handlers can't reach the world, so their orders
// wait here for the next frame.
import shading { Vec2 }
import widgets/toasts
import ./boxes { BoxTool }
import ./house { Refusal }
import ./world { World }

pub type Order =
  | push(piece: Size, left: Int, top: Int)
  | scatter(at: Vec2, count: Size, spread: F32)
  | pounce(at: Vec2)
  | follow(at: Vec2)
  | stop_following
  | use_box(at: Vec2, click_time: F64?)
  | put_back

var waiting: List<Order> = []
pub var box_tool = BoxTool()

pub fn give(order: Order) { @waiting.push(order) }

// Tells the viewer of any that's refused.
pub fn carry_out_all(edit world: World) {
  for order in replace(edit @waiting, []) {
    carry_out(edit world, order) catch refusal {
      toasts.show(why_refused(order, refusal), kind: :warning)
    }
  }
}

fn carry_out(edit world: World, order: Order) {
  match order {
    :push(piece, left, top) => world.push(piece, left, top)
    :scatter(at, count, spread) => world.scatter(at, count, spread)
    :pounce(at) => world.pounce(at)
    :follow(at) => world.follow(at)
    :stop_following => world.stop_following()
    :use_box(at, click_time) => @box_tool.use(edit world, at, click_time)
    :put_back => world.put_back()
  }
}

fn why_refused(order: Order, refusal: Refusal) -> Text {
  if order is :put_back { boxes.reason_not_put_back(refusal) } else { boxes.reason_for(refusal) }
}
