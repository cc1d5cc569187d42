// What the mouse, a pen or fingers do on the canvas.
import shading { Vec2 }
import extra/gestures
import ./grasp
import ./orders
import ./tools
import ./viewpoint

var pointers = gestures.Pointers()
var is_over_furniture = false

// Where the pointer is on the canvas, unless it's dragging. A finger only hovers while it's down.
var hover: (F64, F64)? = none

pub live is_down = @pointers.count() > 0

pub live cursor: Literal = if tools.chosen != :hand {
  "crosshair"
} else if grasp.is_holding {
  "grabbing"
} else if @is_over_furniture {
  "grab"
} else {
  "default"
}

pub fn press(event: PointerEvent) {
  if event.button != 0 { return }
  @pointers.press(event)
  @hover = (event.x, event.y)
  grasp.let_go()
  if tools.chosen == :hand and @pointers.count() == 1 { grasp.take_by_pointer(point_of(event)) }
}

pub fn move(event: PointerEvent) {
  at = point_of(event)
  @is_over_furniture = grasp.can_take(at)
  @hover = (event.x, event.y)
  motion = @pointers.move(event) else return
  @hover = none
  if grasp.is_holding {
    grasp.drag_to(at)
  } else if tools.chosen == :crumbs and motion.pointer_count == 1 {
    orders.give(:scatter(at, 2, 1.2))
  } else {
    viewpoint.steer(motion, viewpoint.camera(event: event))
  }
}

pub fn lift(event: PointerEvent) {
  grasp.let_go()
  is_click = @pointers.lift(event)
  end_stroke()
  if is_click { tools.click(point_of(event), click_time: event.time_stamp) }
}

pub fn cancel(event: PointerEvent) {
  grasp.let_go()
  @pointers.cancel(event)
  end_stroke()
}

fn end_stroke() {
  if not @is_down { viewpoint.end_stroke() }
}

pub fn leave() { @hover = none }

pub fn point_hovered() -> Vec2? { @hover.map(((x, y)) => viewpoint.camera().point_under(x, y)) }

pub fn turn_wheel(event: PointerEvent) {
  event.prevent_default()
  viewpoint.steer(gestures.wheel(event, always_zooms: true), viewpoint.camera(event: event))
}

fn point_of(event: PointerEvent) -> Vec2 {
  viewpoint.camera(event: event).point_under(event.x, event.y)
}
