// The furniture, seen from above. Each function paints one kind around (0, 0), and `half` reaches
// from there to a corner.
import math { tau }
import shading { Rgb, Vec2, abs, cos, direction, modulo, noise, rgb, sin, vec2 }
import ./shapes { Paint, box, disc, mirrored, outline, oval, stripes, stroke }

const walnut = rgb(0.3, 0.15, 0.07)
const linen = rgb(0.72, 0.68, 0.58)
const china = rgb(0.85, 0.88, 0.92)
const brass = rgb(0.85, 0.56, 0.16)
const iron = rgb(0.05, 0.05, 0.06)

fn wood(at: Vec2) -> Rgb { walnut * (0.75 + noise(vec2(at.x * 0.4, at.y * 4)) * 0.5) }

fn plate(edit paint: Paint, at: Vec2, radius: F32) {
  paint.bulge(disc(at, radius), china, 0.25)
  paint.fill(outline(disc(at, radius * 0.66), 0.06), rgb(0.15, 0.25, 0.6))
}

pub fn stove(edit paint: Paint, at: Vec2, half: Vec2) {
  paint.bulge(box(at, half, 0.4), rgb(0.4, 0.45, 0.4), 0.5)
  paint.bulge(box(at - vec2(4, 0), vec2(4.3, 2.9), 0.3), iron * 2, 0.3)
  burner = (at - vec2(4, 0)).abs() - vec2(2, 1.4)
  paint.fill(outline(disc(burner, 0.95), 0.13), rgb(0.35, 0.35, 0.38))
  paint.fill(disc(burner, 0.45), iron * 0.4)
  paint.bulge(
    min(disc(at - vec2(2, 1.3), 1.45), stroke(at, vec2(2, 1.3), vec2(-0.6, 2.7), 0.22)),
    rgb(0.8, 0.3, 0.12),
    0.7,
  )
  paint.bulge(box(at + vec2(4.8, -0.3), vec2(2.8, 2.2), 0.8), china * 0.8, 0.3)
  paint.fill(box(at + vec2(4.8, -0.3), vec2(2.3, 1.7), 0.6), china * (0.3 + at.y * 0.05))
  paint.bulge(stroke(at, vec2(-4.8, -2.7), vec2(-4.8, -0.6), 0.22), brass, 0.2)
}

pub fn tea_table(edit paint: Paint, at: Vec2, half: Vec2) {
  scallops = abs(cos(at.y.atan2(at.x) * 11)) * 0.25
  gingham = paint.cover(stripes(at.x, 1.4) - 0.35) + paint.cover(stripes(at.y, 1.4) - 0.35)
  paint.bulge(
    disc(at, half.x - 0.2 + scallops),
    linen.mix(rgb(0.55, 0.08, 0.07), gingham * 0.45),
    0.9,
  )
  plate(edit paint, at - vec2(2.6, 1.6), 1.2)
  plate(edit paint, at + vec2(1, 0.8), 2.2)
  cut = vec2(1.8, 0.6) - (at + vec2(1, 0.8))
  paint.bulge(max(disc(at + vec2(1, 0.8), 1.6), 1.2 - cut.length()), rgb(0.95, 0.62, 0.12), 0.4)
}

pub fn dining_table(edit paint: Paint, at: Vec2, half: Vec2) {
  paint.bulge(box(at, half, 1), wood(at), 0.6)
  paint.bulge(box(at, vec2(half.x - 0.1, 1.2), 0), linen * 0.7, 0.2)
  setting = at.abs() - vec2(4.5, 3.1)
  plate(edit paint, setting, 1.35)
  paint.fill(box(vec2(abs(setting.x) - 2, setting.y), vec2(0.09, 1), 0.09), china * 0.7)
  paint.bulge(disc(at, 1.7), rgb(0.1, 0.2, 0.4), 0.5)
  for k in 0..3 {
    fruit = rgb(0.8, 0.12 + F32(k) * 0.2, 0.05)
    paint.bulge(disc(at - direction(F32(k) * 2.1) * 0.7, 0.62), fruit, 0.6)
  }
}

pub fn chair(edit paint: Paint, at: Vec2, half: Vec2) {
  paint.bulge(box(at, half, 0.9), wood(at), 0.4)
  paint.bulge(box(at - vec2(0, 0.4), half - 0.7, 0.8), rgb(0.2, 0.33, 0.24), 1.2)
  paint.bulge(
    box(at + vec2(0, half.y - 0.45 - at.x * at.x * 0.04), vec2(half.x, 0.42), 0.4),
    wood(at) * 1.4,
    0.3,
  )
}

// An armchair is a sofa with one seat.
pub fn sofa(edit paint: Paint, at: Vec2, half: Vec2, seats: F32, color: Rgb) {
  velvet = color * (0.85 + noise(at * 1.2) * 0.3)
  seat_width = (half.x - 1.4) * 2 / seats
  across_seat = stripes(at.x + (seats - 1) * seat_width / 2, seat_width)
  paint.bulge(box(at, half, 1.2), velvet * 0.5, 0.5)
  seat = box(vec2(across_seat, at.y + 0.8), vec2(seat_width / 2, half.y - 1), 0.8)
  paint.bulge(max(seat, abs(at.x) - half.x + 1.4), velvet, 1.4)
  paint.bulge(box(at - vec2(0, half.y - 1.1), vec2(half.x - 0.3, 1.1), 1), velvet * 1.15, 1)
  paint.bulge(
    box(vec2(abs(at.x) - half.x + 0.9, at.y), vec2(0.9, half.y - 0.1), 0.9),
    velvet * 1.15,
    0.9,
  )
  cushion = (at - vec2(half.x - 3.2, 0.5)).rotate(direction(0.5))
  paint.bulge(box(cushion, vec2(1.3, 1.3), 0.5), rgb(0.75, 0.5, 0.16), 1)
}

pub fn piano(edit paint: Paint, at: Vec2, half: Vec2) {
  paint.bulge(box(at, half, 0.4), rgb(0.13, 0.06, 0.05), 0.3)
  paint.bulge(box(at + vec2(0, 1.5), vec2(half.x - 0.2, 1.8), 0.3), rgb(0.2, 0.09, 0.07), 0.3)
  keyboard = box(at - vec2(0, 2), vec2(half.x - 0.8, 1.15), 0)
  paint.fill(max(keyboard, 0.04 - stripes(at.x, 0.6)), linen * 1.2)
  note = modulo(at.x / 0.6 + 0.5, 7)
  if not 2 <= note < 3 and note < 6 {
    paint.fill(max(max(keyboard, at.y - 2.2), stripes(at.x, 0.6) - 0.17), iron * 0.3)
  }

  sheet = (at - vec2(-2.5, -1.5)).rotate(direction(0.12))
  staves = paint.cover(max(stripes(sheet.y, 0.5) - 0.04, abs(abs(sheet.x) - 1) - 0.7))
  paint.bulge(box(sheet, vec2(2, 1.3), 0), linen * (1 - staves * 0.7), 0.1)
  paint.bulge(disc(at - vec2(5, -1.5), 0.8), brass, 0.6)
}

pub fn desk(edit paint: Paint, at: Vec2, half: Vec2) {
  paint.bulge(box(at, half, 0.3), wood(at), 0.4)
  paint.bulge(box(at - vec2(1, 0.5), vec2(4, 2.3), 0.2), rgb(0.06, 0.22, 0.13), 0.15)
  letter = (at - vec2(1, 0.5)).rotate(direction(-0.25))
  writing = paint.cover(stripes(letter.y, 0.5) - 0.05) * paint.cover(box(letter, vec2(1, 1.3), 0))
  paint.bulge(box(letter, vec2(1.4, 1.8), 0), linen * (1.1 - writing * 0.7), 0.1)
  paint.bulge(box(at + vec2(5.2, 0.6), vec2(1.4, 2), 0.1), rgb(0.45, 0.08, 0.07), 0.2)
  paint.bulge(
    box((at + vec2(5.1, 0.5)).rotate(direction(0.3)), vec2(1.1, 1.6), 0.1),
    rgb(0.12, 0.2, 0.45),
    0.2,
  )
  paint.bulge(disc(at - vec2(6, -2), 0.7), brass, 0.5)
}

pub fn bed(edit paint: Paint, at: Vec2, half: Vec2, time: F32) {
  paint.bulge(box(at, half, 0.6), wood(at), 0.4)
  paint.bulge(box(at, half - vec2(0.5, 0.9), 1), linen * 0.8, 0.8)
  paint.bulge(box(vec2(abs(at.x) - 3.4, at.y - 6.9), vec2(2.8, 1.7), 1.2), linen * 1.15, 1.5)
  paint.bulge(
    disc(at - vec2(3.2, 6.2), 1.7),
    rgb(0.25, 0.11, 0.04) * (0.6 + noise(at * vec2(5, 1)) * 0.8),
    1.2,
  )

  // Someone is asleep under the quilt, which rises and falls.
  sleeper = oval(at - vec2(2.8, 0), vec2(3, 7.5) * (1 + sin(time * 1.1) * 0.05))
  patch = noise((at / 2.4).map(shading.floor) * 7)
  quilt = rgb(0.14, 0.22, 0.45).mix(rgb(0.6, 0.3, 0.28), patch) * (
    0.6 + min(min(stripes(at.x, 2.4), stripes(at.y, 2.4)), 0.3)
      + shading.smoothstep(0.5, -2, sleeper) * 0.5
  )
  paint.bulge(box(at + vec2(0, 2.4), vec2(half.x - 0.1, 6.9), 0.9), quilt, 1)
  paint.bulge(box(at - vec2(0, 4.3), vec2(half.x - 0.1, 0.8), 0.5), linen, 0.6)
}

pub fn trunk(edit paint: Paint, at: Vec2, half: Vec2) {
  slats = 1 - paint.cover(stripes(at.y, 1.2) - 0.05) * 0.6
  paint.bulge(box(at, half, 0.4), wood(at) * (slats * 1.3), 1.5)
  strap = box(vec2(abs(at.x) - 2.9, at.y), vec2(0.4, half.y), 0)
  paint.bulge(strap, iron * 2, 0.2)
  paint.fill(max(strap, disc(vec2(abs(at.x) - 2.9, stripes(at.y, 1.2)), 0.14)), brass)
  paint.bulge(box(at + vec2(0, half.y - 0.5), vec2(0.7, 0.5), 0.2), brass, 0.3)
}

pub fn fern(edit paint: Paint, at: Vec2, half: Vec2) {
  paint.bulge(disc(at, half.x - 0.1), rgb(0.55, 0.2, 0.09), 0.4)
  paint.fill(disc(at, half.x - 0.55), rgb(0.04, 0.025, 0.015))
  for layer in 0..2 {
    length = half.x + 0.7 - F32(layer) * 0.9
    turn = stripes(at.y.atan2(at.x) + at.length() * 0.2 + F32(layer) * 0.45, tau / 7)
    on_frond = direction(turn) * at.length() - vec2(length / 2, 0)
    frond = oval(mirrored(on_frond), vec2(length / 2, 0.35 + stripes(on_frond.x, 0.4)))
    paint.bulge(frond, rgb(0.12, 0.4, 0.1) * (1 + F32(layer) * 0.5), 0.3)
  }
}
