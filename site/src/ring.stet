// The keyboard's stand-in for the pointer. Like the pointer, it has a place on the canvas and not
// in the house, so it stays in sight however the camera moves.
import shading { Vec2 }
import extra/gestures { Motion }
import ./camera { Camera }

// How near it can go to the canvas's edge, as a part of the whole.
const margin = 0.01

// `across` and `down` go from 0.0 to 1.0 over the canvas.
pub type Ring { pub readonly across: F64 = 0.5, pub readonly down: F64 = 0.5 }

pub fn Ring.new() -> Ring { Ring {} }

pub fn Ring.point_in_house(self, camera: Camera) -> Vec2 {
  camera.point_under(@across * camera.width, @down * camera.height)
}

// Where the ring would leave the canvas, the camera has to go the rest of the way, by this motion.
pub fn Ring.move_by(edit self, columns: Int, rows: Int, camera: Camera) -> Motion {
  in_view = camera.view().size.to_f64()
  (x, y) = (@across + F64(columns) / in_view.x, @down + F64(rows) / in_view.y)
  (@across, @down) = (x.clamp(margin, 1.0 - margin), y.clamp(margin, 1.0 - margin))
  (dx, dy) = ((@across - x) * camera.width, (@down - y) * camera.height)
  Motion { x: @across * camera.width, y: @down * camera.height, dx, dy }
}
