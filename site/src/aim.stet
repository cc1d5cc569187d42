// Aiming by the keys, with the ring.
import shading { Vec2 }
import ./boxes { LastClick }
import ./camera { Camera }
import ./controls
import ./ring { Ring }

const tiles_with_shift = 8

var ring = Ring()
var is_shown = false

// A click gives the canvas the focus too, but only Tab brings out the aim.
pub fn release_key(event: KeyEvent) {
  if event.key == "Tab" { @is_shown = true }
}

pub fn hide() {
  if @is_shown { controls.let_go() }
  @ring.let_go()
  @is_shown = false
}

// Keeps the ring on the piece that it holds, whatever has happened to the view. Returns the view.
pub fn keep_hold(camera: Camera) -> ignorable Camera {
  if not controls.is_holding { @ring.let_go() }
  if @ring.spot is none { return camera }
  held = @ring.keep_hold(camera)
  controls.look_through(held)
  held
}

// While the aim is hidden, the arrows are left to pan.
pub fn press_key(event: KeyEvent, camera: Camera) {
  if event.ctrl or event.alt or event.meta { return }
  tiles = if event.shift { tiles_with_shift } else { 1 }
  match event.key {
    "Enter" | " " if not @is_shown => @is_shown = true
    "Enter" | " " => if not event.repeat { press_enter(keep_hold(camera)) }
    _ if not @is_shown => return
    "ArrowLeft" => move_by(-tiles, 0, camera)
    "ArrowRight" => move_by(tiles, 0, camera)
    "ArrowUp" => move_by(0, -tiles, camera)
    "ArrowDown" => move_by(0, tiles, camera)
    else => return
  }

  event.prevent_default()
  event.stop_propagation()
}

fn press_enter(camera: Camera) {
  controls.use_by_key(@ring.point_in_house(camera))
  if controls.is_holding { @ring.take_hold(camera) }
}

fn move_by(columns: Int, rows: Int, camera: Camera) {
  held = keep_hold(camera)
  controls.steer(@ring.move_by(columns, rows, held), held)
  if @ring.spot is some(spot) { controls.drag_to(spot) }
}

// Where a click with the Box tool would fall, by the keys if they're in use, or else by the
// pointer. It's none if the click would be ignored.
pub fn box_aim(camera: Camera, last_click: LastClick, now: F64) -> Vec2? {
  if controls.tool != :box or controls.is_holding { return none }
  if @is_shown { return @ring.point_in_house(camera) }
  at = try controls.point_hovered(camera)
  if last_click.is_repeated_by(at, now) { none } else { at }
}

pub view Aim() {
  if @is_shown {
    <div
      class="aim"
      class.holding={controls.is_holding}
      style.left="{@ring.across * 100.0}%"
      style.top="{@ring.down * 100.0}%"
    ></div>
    <div class="aim-help" role="status">
      "Arrows aim, and Shift goes faster. "
      if controls.is_holding {
        "Enter puts it down."
      } else if controls.tool == :hand {
        "Enter picks up furniture."
      } else {
        "Enter clicks."
      }
    </div>
  }
}
