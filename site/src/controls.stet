// Turns the pointer and the keyboard's aim into orders for the world, and into moves of the camera.
import shading { Vec2 }
import extra/gestures { Motion }
import extra/zoomable/zoom { Zoom }
import ./camera { Camera }
import ./grid
import ./news
import ./orders { Order }
import ./stroke { Stroke }

pub table Tool | label: Str | key: Literal | hint: Str {
  hand         | "Move"     | "1"          | "Drag the furniture, or a whole home. The mice only find out by meeting it."
  crumbs       | "Crumbs"   | "2"          | "Click or drag to drop crumbs. Well-fed mice grow bolder."
  kitten       | "Kitten"   | "3"          | "Click to pounce. Each mouse bolts for the nearest refuge that it knows."
  follow       | "Follow"   | "4"          | "Click a mouse to see the house as it believes it to be. Then try the other tools."
  box          | "Box"      | "5"          | "Click to set down a box for the mice to find. Click a box to take it away."
}

// `offset` is from the piece's corner to the point where it was grasped.
data Grasp { piece: Size, offset: Vec2 }

pub var tool = Tool.hand

// The whole house would be tiny in a tall window, so that starts closer in.
pub var zoom = Zoom(scale: if Window.matches_media("(max-aspect-ratio: 2/3)") { 2.0 } else { 1.0 })

// Whether the viewer has panned since they last picked a mouse to follow.
var has_panned = false

var pointers = gestures.Pointers()
var stroke = Stroke()
var grasp: Grasp? = none
var is_over_furniture = false

// Where the pointer is on the canvas, unless it's dragging. A finger only hovers while it's down.
var hover: (F64, F64)? = none
var waiting: List<Order> = []

pub fn take_orders() -> List<Order> { replace(edit @waiting, []) }

pub live is_holding = @grasp is not none

pub live cursor: Literal = if @tool != :hand {
  "crosshair"
} else if @is_holding {
  "grabbing"
} else if @is_over_furniture {
  "grab"
} else {
  "default"
}

pub fn choose(tool: Tool) { @tool = tool }

pub fn stop_following() { @waiting.push(:stop_following) }
pub fn put_back() { @waiting.push(:put_back) }

// The camera drifts after the mouse that's followed, unless the viewer has put it somewhere else,
// or has a hand on the house.
pub fn keep_in_view(at: Vec2, camera: Camera) {
  if @has_panned or @pointers.count() > 0 or @is_holding or @zoom.scale == 1.0 { return }
  @zoom = camera.drifted_toward(at).zoom
}

pub fn press(event: PointerEvent) {
  if event.button != 0 { return }
  @pointers.press(event)
  @hover = (event.x, event.y)
  @grasp = if @tool == :hand and @pointers.count() == 1 { grasp_at(point_of(event)) } else { none }
}

pub fn move(event: PointerEvent) {
  at = point_of(event)
  @is_over_furniture = grasp_at(at) is not none
  @hover = (event.x, event.y)
  motion = @pointers.move(event) else return
  @hover = none
  if @is_holding {
    drag_to(at)
  } else if @tool == :crumbs and motion.pointer_count == 1 {
    @waiting.push(:scatter(at, 2, 1.2))
  } else {
    steer(motion, camera_at(event))
  }
}

pub fn lift(event: PointerEvent) {
  let_go()
  is_click = @pointers.lift(event)
  end_stroke()
  if not is_click { return }
  at = point_of(event)
  if @tool == :box { @waiting.push(:click_box(at, event.time_stamp)) } else { click(at) }
}

pub fn cancel(event: PointerEvent) {
  let_go()
  @pointers.cancel(event)
  end_stroke()
}

fn end_stroke() {
  if @pointers.count() == 0 and replace(edit @stroke, Stroke()).is_pan() { note_pan() }
}

// While the whole house is in view, there's nowhere to pan to.
fn note_pan() {
  if @zoom.scale > 1.0 { @has_panned = true }
}

pub fn leave() { @hover = none }

pub fn point_hovered(camera: Camera) -> Vec2? { @hover.map(((x, y)) => camera.point_under(x, y)) }

// A key isn't held down for a drag, so one press picks a piece up and the next puts it down.
pub fn use_by_key(at: Vec2) {
  if @is_holding { let_go() } else if @tool == :hand { @grasp = grasp_at(at) } else { click(at) }
}

fn click(at: Vec2) {
  match @tool {
    :hand => {}
    :crumbs => @waiting.push(:scatter(at, 40, 3.5))
    :follow => {
      @waiting.push(:follow(at))
      @has_panned = false
    }
    :kitten => @waiting.push(:pounce(at))
    :box => @waiting.push(:use_box(at))
  }
}

// Moves the piece that's held, if there is one.
pub fn drag_to(at: Vec2) {
  held = @grasp else return
  corner = (at - held.offset).map(shading.round)
  @waiting.push(
    :push(
      held.piece,
      corner.x.to_int_clamped(0, grid.width),
      corner.y.to_int_clamped(0, grid.height),
    )
  )
}

pub fn let_go() { @grasp = none }

pub fn turn_wheel(event: PointerEvent) {
  event.prevent_default()
  steer(gestures.wheel(event, always_zooms: true), camera_at(event))
}

pub fn steer(motion: Motion, camera: Camera) {
  @zoom = camera.after(motion).zoom
  if motion.pointer_count > 0 {
    @stroke.add(motion)
  } else if motion.dx != 0.0 or motion.dy != 0.0 {
    note_pan()
  }
}

pub fn look_through(camera: Camera) { @zoom = camera.zoom }

fn grasp_at(at: Vec2) -> Grasp? {
  for number, piece in news.pieces {
    if piece.is_movable() and piece.covers(grid.tile_under(at)) {
      return Grasp { piece: number, offset: at - shading.vec2(F32(piece.left), F32(piece.top)) }
    }
  }

  none
}

fn camera_at(event: PointerEvent) -> Camera { Camera(event.width, event.height, zoom: @zoom) }

fn point_of(event: PointerEvent) -> Vec2 { camera_at(event).point_under(event.x, event.y) }
