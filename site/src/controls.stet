// Turns the pointer and the keyboard's aim into orders for the world, and into moves of the camera.
import shading { Vec2 }
import extra/gestures
import ./grasp
import ./orders
import ./viewpoint

pub table Tool | label: Str | key: Literal | hint: Str {
  hand         | "Move"     | "1"          | "Drag the furniture, or a whole home. The mice only find out by meeting it."
  crumbs       | "Crumbs"   | "2"          | "Click or drag to drop crumbs. Well-fed mice grow bolder."
  kitten       | "Kitten"   | "3"          | "Click to pounce. Each mouse bolts for the nearest refuge that it knows."
  follow       | "Follow"   | "4"          | "Click a mouse to see the house as it believes it to be. Then try the other tools."
  box          | "Box"      | "5"          | "Click to set down a box for the mice to find. Click a box to take it away."
}

pub var tool = Tool.hand

var pointers = gestures.Pointers()
var is_over_furniture = false

// Where the pointer is on the canvas, unless it's dragging. A finger only hovers while it's down.
var hover: (F64, F64)? = none

pub live is_down = @pointers.count() > 0

pub live cursor: Literal = if @tool != :hand {
  "crosshair"
} else if grasp.is_holding {
  "grabbing"
} else if @is_over_furniture {
  "grab"
} else {
  "default"
}

pub fn choose(tool: Tool) { @tool = tool }

pub fn press(event: PointerEvent) {
  if event.button != 0 { return }
  @pointers.press(event)
  @hover = (event.x, event.y)
  grasp.let_go()
  if @tool == :hand and @pointers.count() == 1 { grasp.take_by_pointer(point_of(event)) }
}

pub fn move(event: PointerEvent) {
  at = point_of(event)
  @is_over_furniture = grasp.can_take(at)
  @hover = (event.x, event.y)
  motion = @pointers.move(event) else return
  @hover = none
  if grasp.is_holding {
    grasp.drag_to(at)
  } else if @tool == :crumbs and motion.pointer_count == 1 {
    orders.give(:scatter(at, 2, 1.2))
  } else {
    viewpoint.steer(motion, viewpoint.camera(event: event))
  }
}

pub fn lift(event: PointerEvent) {
  grasp.let_go()
  is_click = @pointers.lift(event)
  end_stroke()
  if is_click { click(point_of(event), click_time: event.time_stamp) }
}

pub fn cancel(event: PointerEvent) {
  grasp.let_go()
  @pointers.cancel(event)
  end_stroke()
}

fn end_stroke() {
  if not @is_down { viewpoint.end_stroke() }
}

pub fn leave() { @hover = none }

pub fn point_hovered() -> Vec2? { @hover.map(((x, y)) => viewpoint.camera().point_under(x, y)) }

pub fn click(at: Vec2, click_time: F64? = none) {
  match @tool {
    :hand => {}
    :crumbs => orders.give(:scatter(at, 40, 3.5))
    :follow => {
      orders.give(:follow(at))
      viewpoint.resume_following()
    }
    :kitten => orders.give(:pounce(at))
    :box => orders.give(:use_box(at, click_time))
  }
}

pub fn turn_wheel(event: PointerEvent) {
  event.prevent_default()
  viewpoint.steer(gestures.wheel(event, always_zooms: true), viewpoint.camera(event: event))
}

fn point_of(event: PointerEvent) -> Vec2 {
  viewpoint.camera(event: event).point_under(event.x, event.y)
}
