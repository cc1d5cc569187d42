// The kitten, painted facing right. She stretches out as she leaps, and curls up as she dozes.
import gpu
import graphics { RenderPass }
import math { pi }
import shading {
  Quad, Rgb, Rgba, Vec2, abs, black, direction, exp, mix, noise, rgb, sin, smoothstep, vec2,
}
import ../kitten { Kitten, thump_reach }
import ./light { Lighting }
import ./shapes { Paint, disc, mirrored, oval, stroke }

const ginger = rgb(0.9, 0.36, 0.08)
const cream = rgb(0.95, 0.85, 0.7)
const pink = rgb(0.9, 0.35, 0.35)

// `lift` is 0.0 on the floor and 1.0 at the top of a leap. `curl` is 1.0 when she's asleep.
data Figure { at: Vec2, heading: F32, lift: F32, curl: F32, time: F32 }

pub fn draw(edit pass: RenderPass, kitten: Kitten, lighting: Lighting) {
  draw_thump(edit pass, kitten)
  figure = Figure {
    at: kitten.at,
    heading: kitten.heading,
    lift: sin(kitten.progress * pi),
    curl: kitten.drowsiness(),
    time: lighting.time,
  }

  pass.draw_quads(
    gpu.Buffer.of([figure]),
    :premultiplied,
    cat => Quad.square(cat.at, 8 + cat.lift * 5),
    (pixel, cat) => cat.color_at(pixel.position_2d(), lighting),
  )
}

// A ring spreads from where she lands, just as far as the fright does.
fn draw_thump(edit pass: RenderPass, kitten: Kitten) {
  age = kitten.seconds_since_landing / 0.6
  if age >= 1 { return }
  pass.draw_quads(
    gpu.Buffer.of([kitten.at]),
    :add,
    at => Quad.square(at, thump_reach),
    (pixel, at) => {
      behind = thump_reach * age.sqrt() - (pixel.position_2d() - at).length()
      cream.with_alpha(smoothstep(0, 0.15, behind) * exp(-behind * 2) * (1 - age) * 0.3)
    },
  )
}

fn Figure.color_at(self, point: Vec2, lighting: Lighting) -> Rgba {
  var paint = Paint { pixel: lighting.pixel }
  facing = direction(-@heading)
  under = (point - @at - vec2(0.3, 0.5) * (1 + @lift * 7)).rotate(facing)
  paint.shadow(oval(under, vec2(mix(3.6, 2.7, @curl), mix(1.6, 2.5, @curl))), 1 + @lift)

  at = (point - @at).rotate(facing) / (1 + @lift * 0.45)
  @paint_legs(edit paint, at)
  @paint_back(edit paint, at)
  @paint_tail(edit paint, at)
  looking = sin(@time * 1.3) * 0.5 * (1 - @lift) * (1 - @curl) + @curl * 1.25
  neck = vec2(2.2 + @lift * 0.5, 0).mix(vec2(1.35, 0.75), @curl)
  head = (at - neck).rotate(direction(-looking))
  @paint_head(edit paint, head)

  // Her eyes shine by their own light.
  var lit = Paint { ..paint, color: paint.under(lighting.at(point) + 0.45) }
  eye = mirrored(head) - vec2(0.5, 0.52)
  open = oval(eye, vec2(mix(0.26, 0.04, @curl), 0.3))
  lit.fill(open, rgb(0.6, 1, 0.2).mix(rgb(0.03, 0.01, 0), smoothstep(0.5, 0.9, @curl)))
  lit.fill(max(open, oval(eye, vec2(0.24, 0.12))), black)
  lit.color
}

fn tabby(along: F32, at: Vec2) -> Rgb {
  stripe = smoothstep(0.1, 0.7, sin(along * 5.5 + noise(at * 1.6) * 3))
  ginger * (1 - stripe * 0.5) * (0.85 + noise(at * 9) * 0.3)
}

fn Figure.paint_legs(self, edit paint: Paint, at: Vec2) {
  side = mirrored(at)
  forepaw = vec2(3.1 + @lift * 1.8, 1.15).mix(vec2(0.5, 0.5), @curl)
  hind_paw = vec2(-0.7 - @lift * 3.8, 1.75 - @lift * 0.7).mix(vec2(-0.5, 0.5), @curl)
  paint.bulge(stroke(side, vec2(0.8, 0.7), forepaw, 0.42), ginger, 0.4)
  paint.bulge(stroke(side, vec2(-1.5, 0.9), hind_paw, 0.45), ginger, 0.4)
  paint.bulge(min(disc(side - forepaw, 0.5), disc(side - hind_paw, 0.5)), cream, 0.4)
}

fn Figure.paint_back(self, edit paint: Paint, at: Vec2) {
  breath = sin(@time * 2) * 0.07
  radii = vec2(2.5 + @lift * 0.5, 1.55 - @lift * 0.3).mix(vec2(2.3, 2.1), @curl) + breath
  fluff = (noise(at * 5) - 0.5) * 0.14
  around = (at - vec2(0.4, 1.4)).normalize_or_zero().x * 2.2
  paint.bulge(oval(at + vec2(0.3, 0), radii) + fluff, tabby(mix(at.x, around, @curl), at), 1.5)
}

// The tail is a chain of short strokes, which lashes when she's awake and wraps around her asleep.
fn Figure.paint_tail(self, edit paint: Paint, at: Vec2) {
  var joint = vec2(-2.4, 0), angle: F32 = pi - @curl * 1.15, nearest: F32 = 9, along: F32 = 0
  for k in 0..7 {
    next = joint + direction(angle) * 0.62
    distance = stroke(at, joint, next, 0.4)
    if distance < nearest {
      (nearest, along) = (distance, F32(k) * 0.62 + (at - joint).length())
    }

    lash = sin(@time * 4 - F32(k) * 0.7) * 0.35 * (1 - @lift)
    angle += mix(lash, lash * 0.1 - 0.42, @curl)
    joint = next
  }

  paint.bulge(nearest, tabby(along, at).mix(cream, smoothstep(3.6, 4, along)), 0.4)
}

fn Figure.paint_head(self, edit paint: Paint, at: Vec2) {
  side = mirrored(at)
  ear = (side - vec2(-0.45, 0.9)).rotate(direction(-2))
  ear_shape = max(abs(ear.y) - (1.35 - ear.x) * 0.55, -ear.x) * 0.85
  paint.bulge(ear_shape, ginger, 0.2)
  paint.fill(ear_shape + 0.2, pink)
  paint.bulge(oval(at, vec2(1.3, 1.42)) + (noise(at * 6) - 0.5) * 0.1, tabby(side.y * 1.6, at), 0.9)
  paint.fill(disc(side - vec2(1, 0.22), 0.36), cream)
  paint.fill(disc(at - vec2(1.02, 0), 0.15), pink)
  for k in 0..3 {
    tip = vec2(1.7 - F32(k) * 0.45, 1.9 + F32(k) * 0.1)
    paint.wash(paint.cover(stroke(side, vec2(1.1, 0.45), tip, 0.015)) * 0.6, cream)
  }
}
