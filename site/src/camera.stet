// Which part of the house the canvas shows.
import shading { Camera2d, Vec2, vec2 }
import extra/gestures { Motion }
import extra/zoomable/zoom { Extent, Zoom }
import ./grid

pub const closest = 6.0

// `width` and `height` are the canvas's, in the page's pixels.
pub type Camera { pub readonly zoom: Zoom, pub readonly width: F64, pub readonly height: F64 }

// The nearest view to this one that a pan could reach, on a canvas of this shape. From any other,
// the next pan would jump.
pub fn Camera.new(width: F64, height: F64, zoom: Zoom = Zoom()) -> Camera {
  Camera { zoom, width, height }.after(Motion { x: width / 2.0, y: height / 2.0 })
}

// The point of the house that's drawn at this place on the canvas.
pub fn Camera.point_under(self, x: F64, y: F64) -> Vec2 {
  (across, down) = @extents()
  vec2(
    F32(zoom.point_at(x, @zoom.x, @zoom.scale, across)) * grid.width,
    F32(zoom.point_at(y, @zoom.y, @zoom.scale, down)) * grid.height,
  )
}

// Where this point of the house is drawn, from 0.0 to 1.0 across and down the canvas.
pub fn Camera.place_of(self, point: Vec2) -> (F64, F64) {
  ((across, down), part) = (@extents(), (point / grid.size).to_f64())
  (
    zoom.drawn_at(part.x, @zoom.x, @zoom.scale, across) / across.frame,
    zoom.drawn_at(part.y, @zoom.y, @zoom.scale, down) / down.frame,
  )
}

pub fn Camera.view(self) -> Camera2d {
  top_left = @point_under(0.0, 0.0)
  Camera2d { top_left, size: @point_under(@width, @height) - top_left }
}

pub fn Camera.after(self, motion: Motion) -> Camera {
  (across, down) = @extents()
  var moved = self
  moved.zoom.follow(motion, across, down, closest)
  moved
}

// One frame's drift after a mouse.
pub fn Camera.drifted_toward(self, at: Vec2) -> Camera {
  goal = (at / grid.size).to_f64()
  (x, y) = (@zoom.x + (goal.x - @zoom.x) * 0.03, @zoom.y + (goal.y - @zoom.y) * 0.03)
  Camera(@width, @height, zoom: Zoom(scale: @zoom.scale, x: x, y: y))
}

// Before any zooming, the whole house just fits.
fn Camera.extents(self) -> (Extent, Extent) {
  pixels_per_tile = min(@width / grid.width, @height / grid.height)
  (Extent(@width, pixels_per_tile * grid.width), Extent(@height, pixels_per_tile * grid.height))
}
