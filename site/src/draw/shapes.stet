// Everything is painted from distances. A shape is the distance to its outline, which is negative
// inside it.
import shading { Rgb, Rgba, Vec2, abs, black, fract, saturate, smoothstep, transparent, vec2 }

// Turning by this much each time spreads things evenly around a point.
pub const golden_angle: F32 = 2.39996

pub fn disc(at: Vec2, radius: F32) -> F32 { at.length() - radius }

// `half` reaches from the center to a corner.
pub fn box(at: Vec2, half: Vec2, rounding: F32) -> F32 {
  outside = at.abs() - half + rounding
  outside.max(Vec2.zero()).length() + min(max(outside.x, outside.y), 0) - rounding
}

// This is only exact near the outline, which is where it matters.
pub fn oval(at: Vec2, radii: Vec2) -> F32 { ((at / radii).length() - 1) * min(radii.x, radii.y) }

pub fn stroke(at: Vec2, from: Vec2, to: Vec2, radius: F32) -> F32 {
  along = saturate((at - from).dot(to - from) / max((to - from).length_squared(), 1e-6))
  (at - from.mix(to, along)).length() - radius
}

// A line along the outline of another shape.
pub fn outline(shape: F32, radius: F32) -> F32 { abs(shape) - radius }

// How far x is from the nearest multiple of `spacing`.
pub fn stripes(x: F32, spacing: F32) -> F32 { abs(fract(x / spacing + 0.5) - 0.5) * spacing }

// Folds the plane along the x axis, so that one shape makes a pair.
pub fn mirrored(at: Vec2) -> Vec2 { vec2(at.x, abs(at.y)) }

// The layers of paint on one pixel. `color` is premultiplied, and `pixel` is the pixel's width.
pub data Paint { pixel: F32, color: Rgba = transparent }

pub fn Paint.cover(self, shape: F32) -> F32 { saturate(0.5 - shape / @pixel) }

pub fn Paint.wash(edit self, amount: F32, color: Rgb) {
  @color = @color.mix(color.opaque(), amount)
}

pub fn Paint.fill(edit self, shape: F32, color: Rgb) { @wash(@cover(shape), color) }

pub fn Paint.shadow(edit self, shape: F32, reach: F32) {
  @wash(smoothstep(reach, -reach * 0.5, shape) * 0.8, black)
}

// A rounded thing that lies on what's been painted. It darkens over `depth` toward its edge.
pub fn Paint.bulge(edit self, shape: F32, color: Rgb, depth: F32) {
  @shadow(shape, min(depth, 0.5) * 0.7)
  @fill(shape, color * (0.5 + 0.5 * saturate(-shape / depth).sqrt()))
}

pub fn Paint.under(self, light: Rgb) -> Rgba { (@color.rgb() * light).with_alpha(@color.a) }
