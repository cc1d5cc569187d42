// The keyboard's stand-in for the pointer. Like the pointer, it has a place on the canvas and not
// in the house, so it stays in sight however the camera moves. While it holds a piece it keeps to
// a spot in the house as well, and the camera has to make way.
import shading { Vec2, vec2 }
import extra/gestures { Motion }
import ./camera { Camera }
import ./grid

// How near it can go to the canvas's edge, as a part of the whole.
const margin = 0.01

// How near it can take a piece to the house's edge, in tiles. That's within the outer wall, and no
// nearer than `margin` lets it go in any view.
const verge = 2

// `across` and `down` go from 0.0 to 1.0 over the canvas.
pub type Ring { pub readonly across: F64 = 0.5, pub readonly down: F64 = 0.5 }

pub fn Ring.new() -> Ring { Ring {} }

pub fn Ring.point_in_house(self, camera: Camera) -> Vec2 {
  camera.point_under(@across * camera.width, @down * camera.height)
}

// After a zoom or a resize, this motion of the camera brings the spot back under the ring. If an
// edge of the house stops it, the ring goes the rest of the way.
pub fn Ring.stay_on(edit self, spot: Vec2, camera: Camera) -> Motion {
  pan = @pan_from(camera.place_of(spot), camera)
  @go_toward(camera.after(pan).place_of(spot))
  pan
}

// As much of a step as the ring can take with a piece that it holds at this spot.
pub fn step_with_piece(spot: Vec2, step: Vec2) -> Vec2 {
  tile = spot.map(shading.floor)
  (tile + step).max(vec2(verge, verge)).min(grid.size - verge - 1) - tile
}

// Where the ring would leave the canvas, the camera has to go the rest of the way, by this motion.
pub fn Ring.move_by(edit self, step: Vec2, camera: Camera) -> Motion {
  shift = step.to_f64() / camera.view().size.to_f64()
  goal = (@across + shift.x, @down + shift.y)
  @go_toward(goal)
  @pan_from(goal, camera)
}

fn Ring.go_toward(edit self, place: (F64, F64)) {
  (@across, @down) = (place.0.clamp(margin, 1.0 - margin), place.1.clamp(margin, 1.0 - margin))
}

// The pan that brings what's at this place on the canvas under the ring.
fn Ring.pan_from(self, place: (F64, F64), camera: Camera) -> Motion {
  (dx, dy) = ((@across - place.0) * camera.width, (@down - place.1) * camera.height)
  Motion { x: @across * camera.width, y: @down * camera.height, dx, dy }
}
