// All of the mice's thread, in one picture that lasts from frame to frame.
//
// There can be a million strands, so only the changes are drawn. Each strand adds whole numbers to
// the picture, and a 16-bit float holds those exactly up to 2048, which is some 80 threads on top
// of each other. So subtracting the same strand later takes it out without a trace, except for a
// little rounding where the pile was deeper than that. cloths.stet says how that's cleared away.
import gpu
import graphics { Frame, RenderPass, Sampler, Texture }
import math { tau }
import shading {
  Camera2d, Quad, Rgb, Rgba, Vec2, abs, black, cos, direction, ln, rgb, round, saturate, smoothstep,
  sqrt, transparent, vec2, white,
}
import ../grid
import ../strands { Sewing, Strand }
import ./light { Lighting }
import ./shapes { golden_angle }

const texels_per_tile = 20
const texel: F32 = 1.0 / texels_per_tile
const one_thread: F32 = 24
const thread_radius: F32 = texel * 1.2
const knot_radius: F32 = 0.11

pub type Cloth { picture: Texture, spare: Texture }

pub fn Cloth.new(strands: [Strand]) -> Cloth {
  cloth = Cloth { picture: blank_picture(), spare: blank_picture() }
  sew_on(cloth.picture, strands)
  cloth
}

fn blank_picture() -> Texture {
  graphics.create_texture_by_drawing(
    grid.width * texels_per_tile,
    grid.height * texels_per_tile,
    transparent,
    (edit _) => {},
    sampler: Sampler { repeats: false, mipmaps: false },
  )
}

pub fn Cloth.sew(edit self, sewing: Sewing) {
  sew_on(@picture, sewing.changes)
  sew_on(@spare, sewing.for_spare)
  if sewing.is_spare_ready {
    (@picture, @spare) = (@spare, @picture)
    @spare.redraw(transparent, (edit _) => {})
  }
}

fn sew_on(picture: Texture, strands: [Strand]) {
  if strands.is_empty() { return }
  picture.redraw(none, (edit pass) => {
    pass.camera = Camera2d { top_left: Vec2.zero(), size: grid.size }
    pass.draw_quads(
      gpu.Buffer.of(strands),
      :sum,
      strand => quad_of(strand, thread_radius),
      (pixel, strand) => {
        amounts = (dye(strand.hue) * (coverage(strand, pixel.uv) * one_thread)).map(round)
        (if strand.is_unpicked { amounts * -1 } else { amounts }).with_alpha(0)
      },
    )
  })
}

// A strand has square ends, so that it meets the next one without a bright spot. A mouse may learn
// a tile without moving along, so a short strand is drawn out to a square.
pub fn quad_of(strand: Strand, half_width: F32) -> Quad {
  if strand.is_knot { return Quad.square(strand.to, knot_radius + half_width) }
  half = (strand.to - strand.from) / 2
  along = if half.length() > 0 { half.normalize_or_zero() } else { vec2(1, 0) }
  Quad {
    center: strand.from + half,
    across: along * max(half.length(), half_width),
    down: along.perpendicular() * half_width,
  }
}

pub fn coverage(strand: Strand, uv: Vec2) -> F32 {
  from_middle = if strand.is_knot { (uv - 0.5).length() } else { abs(uv.y - 0.5) }
  saturate(1.25 - from_middle * 2.5)
}

// A bright color from around the rainbow. Greens look the brightest, so they're held back.
pub fn dye(hue: F32) -> Rgb {
  wave = rgb(hue, hue - 0.333, hue - 0.667).map(turns => cos(turns * tau) * 0.5 + 0.5)
  color = wave * wave + 0.035
  color / (max(color.r, max(color.g, color.b)) + color.g * 0.35)
}

// One thread is plain to see, and yet a hundred don't blind.
fn Cloth.shine_at(self, at: Vec2) -> Rgb {
  threads = @picture.sample(at / grid.size).rgb().max(black) / one_thread
  depth = max(max(threads.r, threads.g), max(threads.b, 0.001))
  brightness = ln(1 + depth * 0.3) * 0.43
  (threads / depth).mix(white, smoothstep(0.4, 1.4, brightness) * 0.5) * brightness
}

// Averages four samples, since a pixel may cover several texels.
fn Cloth.shine_around(self, at: Vec2, width: F32) -> Rgb {
  var sum = black
  for k in 0..4 {
    sum += @shine_at(at + direction(F32(k) * tau / 4 + 0.46) * (width * 0.35))
  }

  sum / 4
}

pub fn Cloth.draw(self, edit pass: RenderPass, strength: F32, lighting: Lighting) {
  pass.fill_with_alpha(
    :screen,
    pixel => (@shine_around(pixel.position_2d(), lighting.pixel) * strength).with_alpha(0),
  )
}

// A blurred copy, for the light that the threads throw on what's near them.
pub fn Cloth.glow(self, edit frame: Frame) -> Texture {
  small = frame.render_to_texture(grid.width * 2, grid.height * 2, transparent, (edit pass) => {
    pass.fill(pixel => @shine_around(pixel.uv * grid.size, 0.5))
  })

  frame.render_to_texture(grid.width, grid.height, transparent, (edit pass) => pass.fill(pixel => {
    var sum = black
    for k in 0..glow_samples {
      offset = direction(F32(k) * golden_angle) * (F32(k) / glow_samples * 6)
      sum += small.sample(pixel.uv + offset / grid.size).rgb()
    }

    sum / glow_samples
  }))
}

const glow_samples = 32
