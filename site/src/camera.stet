// Which part of the house the canvas shows.
import shading { Camera2d, Vec2, vec2 }
import extra/gestures { Motion }
import extra/zoomable/zoom { Extent, Zoom }
import ./grid

pub const closest = 6.0

// `width` and `height` are the canvas's, in the page's pixels.
pub data Camera { zoom: Zoom = Zoom(), width: F64 = 1.0, height: F64 = 1.0 }

// The point of the house that's drawn at this place on the canvas.
pub fn Camera.point_under(self, x: F64, y: F64) -> Vec2 {
  (across, down) = @extents()
  vec2(
    F32(zoom.point_at(x, @zoom.x, @zoom.scale, across)) * grid.width,
    F32(zoom.point_at(y, @zoom.y, @zoom.scale, down)) * grid.height,
  )
}

pub fn Camera.view(self) -> Camera2d {
  top_left = @point_under(0.0, 0.0)
  Camera2d { top_left, size: @point_under(@width, @height) - top_left }
}

pub fn Camera.zoom_after(self, motion: Motion) -> Zoom {
  (across, down) = @extents()
  var moved = @zoom
  moved.follow(motion, across, down, closest)
  moved
}

// One frame's drift after a mouse.
pub fn Camera.zoom_drifted_toward(self, at: Vec2) -> Zoom {
  goal = (at / grid.size).to_f64()
  Zoom(
    scale: @zoom.scale,
    x: @zoom.x + (goal.x - @zoom.x) * 0.03,
    y: @zoom.y + (goal.y - @zoom.y) * 0.03,
  )
}

// Before any zooming, the whole house just fits.
fn Camera.extents(self) -> (Extent, Extent) {
  pixels_per_tile = min(@width / grid.width, @height / grid.height)
  (Extent(@width, pixels_per_tile * grid.width), Extent(@height, pixels_per_tile * grid.height))
}
