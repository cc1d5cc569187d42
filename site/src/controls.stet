// Turns the pointer into orders for the world, and into moves of the camera.
import shading { Vec2 }
import extra/gestures { Motion }
import extra/zoomable/zoom { Zoom }
import ./camera { Camera }
import ./orders { Order }

pub var zoom = Zoom()
var pointers = gestures.Pointers()
var waiting: List<Order> = []

pub fn take_orders() -> List<Order> { replace(edit @waiting, []) }

pub fn press(event: PointerEvent) { @pointers.press(event) }

pub fn move(event: PointerEvent) {
  if @pointers.move(event) is some(motion) { steer(motion, event.width, event.height) }
}

pub fn lift(event: PointerEvent) {
  if @pointers.lift(event) { @waiting.push(:pounce(point_of(event))) }
}

pub fn cancel(event: PointerEvent) { @pointers.cancel(event) }

pub fn turn_wheel(event: PointerEvent) {
  event.prevent_default()
  steer(gestures.wheel(event, always_zooms: true), event.width, event.height)
}

pub fn steer(motion: Motion, width: F64, height: F64) {
  @zoom = Camera { zoom: @zoom, width, height }.zoom_after(motion)
}

fn point_of(event: PointerEvent) -> Vec2 {
  Camera { zoom: @zoom, width: event.width, height: event.height }.point_under(event.x, event.y)
}
