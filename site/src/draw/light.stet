// The house is lit by the moon through its windows, and by the glow of the threads.
import graphics { Texture }
import shading { Rgb, Vec2, abs, noise, rgb, smoothstep, vec2 }
import ../grid
import ./shapes { box, stripes }

const gloom = rgb(0.05, 0.06, 0.115)
const moonlight = rgb(0.16, 0.24, 0.42)

// `inward` points from the middle of a window into its room, and is one tile long.
pub data Window { at: Vec2, inward: Vec2 }

pub const windows = [
  Window { at: vec2(29, 1.5), inward: vec2(0, 1) },
  Window { at: vec2(90, 1.5), inward: vec2(0, 1) },
  Window { at: vec2(124, 1.5), inward: vec2(0, 1) },
  Window { at: vec2(1.5, 64), inward: vec2(1, 0) },
  Window { at: vec2(1.5, 22), inward: vec2(1, 0) },
  Window { at: vec2(122, 98.5), inward: vec2(0, -1) },
]

// A point as it's seen from the window: x runs along the wall, and y into the room.
pub fn Window.local(self, at: Vec2) -> Vec2 {
  offset = at - @at
  vec2(offset.dot(vec2(abs(@inward.y), abs(@inward.x))), offset.dot(@inward))
}

// The slanting patch that a window's six panes throw on the floor.
fn Window.patch(self, at: Vec2) -> F32 {
  local = @local(at)
  on_patch = vec2(local.x - local.y * 0.45, local.y - 11)
  blur = 0.1 + local.y.abs() * 0.018
  bars = min(abs(on_patch.x), stripes(on_patch.y + 2.5, 5)) - 0.25
  edge = box(on_patch, vec2(5, 7.5), 0)
  smoothstep(blur, -blur, max(edge, -bars)) + smoothstep(9, -5, edge) * 0.2
}

// `pixel` is the width of a pixel, in tiles. `glow` covers the whole house.
pub data Lighting { time: F32, pixel: F32, glow: Texture }

pub fn Lighting.at(self, at: Vec2) -> Rgb {
  var patches: F32 = 0
  for window in windows { patches += window.patch(at) }

  // Clouds drift across the moon.
  clearness = 0.45 + noise(at * 0.03 + vec2(@time * 0.05, 0)) * 0.8
  gloom + moonlight * (patches * clearness) + @glow.sample(at / grid.size).rgb() * 0.9
}
