// Where the viewer is looking, and whether the view goes after the mouse that's followed.
import browser
import shading { Vec2 }
import extra/gestures { Motion }
import extra/zoomable/zoom { Zoom }
import ./camera { Camera }
import ./stroke { Stroke }

pub var canvas: HTMLCanvasElement? = none

// The whole house would be tiny in a tall window, so that starts closer in.
pub var zoom = Zoom(scale: if Window.matches_media("(max-aspect-ratio: 2/3)") { 2.0 } else { 1.0 })

// Whether the viewer has panned since they last picked a mouse to follow.
var has_panned = false

var stroke = Stroke()

pub fn attach(canvas: HTMLCanvasElement) { @canvas = canvas }

// A pointer's handler passes its event, which measures the canvas just as it does the pointer, to a
// fraction of a pixel. The canvas itself only gives whole pixels.
pub fn camera(event: PointerEvent? = none) -> Camera {
  (width, height) = match (event, @canvas) {
    (some(pointer), _) => (pointer.width, pointer.height)
    (none, some(canvas)) => (F64(canvas.client_width), F64(canvas.client_height))
    (none, none) => (1.0, 1.0)
  }

  Camera(width, height, zoom: @zoom)
}

// Moves the view as the viewer asks. Whether the pointers have panned is only known at
// `end_stroke`.
pub fn steer(motion: Motion, camera: Camera) {
  shift(motion, camera)
  if motion.pointer_count > 0 {
    @stroke.add(motion)
  } else if motion.dx != 0.0 or motion.dy != 0.0 {
    note_pan()
  }
}

// Only moves the view, and never counts as a pan.
pub fn shift(motion: Motion, camera: Camera) { @zoom = camera.after(motion).zoom }

// The last pointer has come up.
pub fn end_stroke() {
  if replace(edit @stroke, Stroke()).is_pan() { note_pan() }
}

// While the whole house is in view, there's nowhere to pan to.
fn note_pan() {
  if @zoom.scale > 1.0 { @has_panned = true }
}

pub fn resume_following() { @has_panned = false }

// One frame's drift after the mouse that's followed, unless the viewer has put the view elsewhere.
pub fn drift_toward(at: Vec2) {
  if not @has_panned and @zoom.scale > 1.0 { @zoom = camera().drifted_toward(at).zoom }
}
