// The keyboard's stand-in for the pointer. Like the pointer, it has a place on the canvas and not
// in the house, so it stays in sight however the camera moves.
import shading { Vec2 }
import extra/gestures { Motion }
import ./camera { Camera }
import ./controls

const tiles_with_shift = 8.0

// How near it can go to the canvas's edge, as a part of the whole.
const margin = 0.01

// From 0.0 to 1.0 across and down the canvas.
var across = 0.5
var down = 0.5
var is_shown = false

// A click gives the canvas the focus too, but only Tab brings out the aim.
pub fn release_key(event: KeyEvent) {
  if event.key == "Tab" { @is_shown = true }
}

pub fn hide() {
  if @is_shown { controls.let_go() }
  @is_shown = false
}

// While the aim is hidden, the arrows are left to pan.
pub fn press_key(event: KeyEvent, camera: Camera) {
  if event.ctrl or event.alt or event.meta { return }
  tiles = if event.shift { tiles_with_shift } else { 1.0 }
  match event.key {
    "Enter" | " " if not @is_shown => @is_shown = true
    "Enter" | " " => if not event.repeat { controls.use_by_key(point_in_house(camera)) }
    _ if not @is_shown => return
    "ArrowLeft" => move_by(-tiles, 0.0, camera)
    "ArrowRight" => move_by(tiles, 0.0, camera)
    "ArrowUp" => move_by(0.0, -tiles, camera)
    "ArrowDown" => move_by(0.0, tiles, camera)
    else => return
  }

  event.prevent_default()
  event.stop_propagation()
}

// Where the aim would leave the canvas, the camera goes the rest of the way.
fn move_by(tiles_across: F64, tiles_down: F64, camera: Camera) {
  in_view = camera.view().size.to_f64()
  (x, y) = (@across + tiles_across / in_view.x, @down + tiles_down / in_view.y)
  (@across, @down) = (x.clamp(margin, 1.0 - margin), y.clamp(margin, 1.0 - margin))
  (dx, dy) = ((@across - x) * camera.width, (@down - y) * camera.height)
  controls.steer(Motion { x: @across * camera.width, y: @down * camera.height, dx, dy }, camera)
  controls.drag_to(point_in_house(Camera { ..camera, zoom: controls.zoom }))
}

// Where a click with the Box tool would fall, by the keys if they're in use, or else by the
// pointer.
pub fn box_aim(camera: Camera) -> Vec2? {
  if controls.tool != :box or controls.is_holding { return none }
  if @is_shown { point_in_house(camera) } else { controls.point_hovered(camera) }
}

fn point_in_house(camera: Camera) -> Vec2 {
  camera.point_under(@across * camera.width, @down * camera.height)
}

pub view Aim() {
  if @is_shown {
    <div
      class="aim"
      class.holding={controls.is_holding}
      style.left="{@across * 100.0}%"
      style.top="{@down * 100.0}%"
    ></div>
    <div class="aim-help" role="status">
      "Arrows aim, and Shift goes faster. "
      if controls.is_holding {
        "Enter puts it down."
      } else if controls.tool == :hand {
        "Enter picks up furniture."
      } else {
        "Enter clicks."
      }
    </div>
  }
}
