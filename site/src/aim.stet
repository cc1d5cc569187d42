// Aiming by the keys, with the ring.
import shading { Vec2, vec2 }
import ./controls
import ./grasp
import ./orders
import ./ring { Ring, step_with_piece }
import ./viewpoint

const tiles_with_shift = 8

var ring = Ring()
var is_shown = false

// A click gives the canvas the focus too, but only Tab brings out the aim.
pub fn release_key(event: KeyEvent) {
  if event.key == "Tab" { @is_shown = true }
}

pub fn hide() {
  if @is_shown { grasp.let_go() }
  @is_shown = false
}

// A zoom or a resize takes a held piece from under the ring. This undoes that on each frame, and
// before a key that comes sooner than the frame does.
pub fn stay_on_piece() {
  spot = grasp.ring_at else return
  camera = viewpoint.camera()
  viewpoint.shift(@ring.stay_on(spot, camera), camera)
}

// While the aim is hidden, the arrows are left to pan.
pub fn press_key(event: KeyEvent) {
  if event.ctrl or event.alt or event.meta { return }
  tiles = if event.shift { tiles_with_shift } else { 1 }
  match event.key {
    "Enter" | " " if not @is_shown => @is_shown = true
    "Enter" | " " => if not event.repeat { press_enter() }
    _ if not @is_shown => return
    "ArrowLeft" => move_by(-tiles, 0)
    "ArrowRight" => move_by(tiles, 0)
    "ArrowUp" => move_by(0, -tiles)
    "ArrowDown" => move_by(0, tiles)
    else => return
  }

  event.prevent_default()
  event.stop_propagation()
}

// A key isn't held down for a drag, so one press picks a piece up and the next puts it down.
fn press_enter() {
  stay_on_piece()
  at = @ring.point_in_house(viewpoint.camera())
  if grasp.is_holding {
    grasp.let_go()
  } else if controls.tool == :hand {
    grasp.take_by_ring(at)
  } else {
    controls.click(at)
  }
}

fn move_by(columns: Int, rows: Int) {
  stay_on_piece()
  var step = vec2(F32(columns), F32(rows))
  if grasp.ring_at is some(spot) {
    step = step_with_piece(spot, step)
    grasp.drag_by_ring(spot + step)
  }

  camera = viewpoint.camera()
  viewpoint.steer(@ring.move_by(step, camera), camera)
}

// Where a click with the Box tool would fall, by the keys if they're in use, or else by the
// pointer. It's none if the click would be ignored.
pub fn box_aim(now: F64) -> Vec2? {
  if controls.tool != :box or grasp.is_holding { return none }
  if @is_shown { return @ring.point_in_house(viewpoint.camera()) }
  at = try controls.point_hovered()
  if orders.box_tool.would_ignore(at, now) { none } else { at }
}

pub view Aim() {
  if @is_shown {
    <div
      class="aim"
      class.holding={grasp.is_holding}
      style.left="{@ring.across * 100.0}%"
      style.top="{@ring.down * 100.0}%"
    ></div>
    <div class="aim-help" role="status">
      "Arrows aim, and Shift goes faster. "
      if grasp.is_holding {
        "Enter puts it down."
      } else if controls.tool == :hand {
        "Enter picks up furniture."
      } else {
        "Enter clicks."
      }
    </div>
  }
}
