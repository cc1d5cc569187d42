// What the keys do while the canvas has the focus: they move the ring, and click where it is. The
// keys that work anywhere on the page are in commands.stet.
import shading { Vec2, vec2 }
import ./grasp
import ./ring { Ring, step_with_piece }
import ./tools
import ./viewpoint

const tiles_with_shift = 8

var ring = Ring()
var is_ring_shown = false

// The point of the house that the ring is over, if it's shown.
pub fn point_ringed() -> Vec2? {
  if @is_ring_shown { @ring.point_in_house(viewpoint.camera()) } else { none }
}

// A click gives the canvas the focus too, but only Tab brings out the ring.
pub fn release_key(event: KeyEvent) {
  if event.key == "Tab" { @is_ring_shown = true }
}

pub fn hide_ring() {
  if @is_ring_shown { grasp.let_go() }
  @is_ring_shown = false
}

// A zoom or a resize takes a held piece from under the ring. This undoes that on each frame, and
// before a key that comes sooner than the frame does.
pub fn keep_ring_on_piece() {
  spot = grasp.ring_at else return
  camera = viewpoint.camera()
  viewpoint.shift(@ring.stay_on(spot, camera), camera)
}

// While the ring is hidden, the arrows are left to pan.
pub fn press_key(event: KeyEvent) {
  if event.ctrl or event.alt or event.meta { return }
  tiles = if event.shift { tiles_with_shift } else { 1 }
  match event.key {
    "Enter" | " " if not @is_ring_shown => @is_ring_shown = true
    "Enter" | " " => if not event.repeat { press_enter() }
    _ if not @is_ring_shown => return
    "ArrowLeft" => move_ring(-tiles, 0)
    "ArrowRight" => move_ring(tiles, 0)
    "ArrowUp" => move_ring(0, -tiles)
    "ArrowDown" => move_ring(0, tiles)
    else => return
  }

  event.prevent_default()
  event.stop_propagation()
}

// A key isn't held down for a drag, so one press picks a piece up and the next puts it down.
fn press_enter() {
  keep_ring_on_piece()
  at = @ring.point_in_house(viewpoint.camera())
  if grasp.is_holding {
    grasp.let_go()
  } else if tools.chosen == :hand {
    grasp.take_by_ring(at)
  } else {
    tools.click(at)
  }
}

fn move_ring(columns: Int, rows: Int) {
  keep_ring_on_piece()
  var step = vec2(F32(columns), F32(rows))
  if grasp.ring_at is some(spot) {
    step = step_with_piece(spot, step)
    grasp.drag_by_ring(spot + step)
  }

  camera = viewpoint.camera()
  viewpoint.steer(@ring.move_by(step, camera), camera)
}

pub view RingMarker() {
  if @is_ring_shown {
    <div
      class="ring"
      class.holding={grasp.is_holding}
      style.left="{@ring.across * 100.0}%"
      style.top="{@ring.down * 100.0}%"
    ></div>
    <div class="ring-help" role="status">
      "Arrows aim, and Shift goes faster. "
      if grasp.is_holding {
        "Enter puts it down."
      } else if tools.chosen == :hand {
        "Enter picks up furniture."
      } else {
        "Enter clicks."
      }
    </div>
  }
}
