// The things that mice can hide in, each painted around (0, 0).
import shading { Vec2, abs, black, direction, noise, rgb, saturate, sin, vec2 }
import ./shapes { Paint, box, disc, outline, oval, stripes, stroke }

const china = rgb(0.8, 0.85, 0.92)
const cream = rgb(0.85, 0.76, 0.58)
const straw = rgb(0.7, 0.5, 0.2)
const cardboard = rgb(0.74, 0.53, 0.26)
const scarlet = rgb(0.65, 0.07, 0.06)

pub fn teapot(edit paint: Paint, at: Vec2) {
  paint.bulge(stroke(at, vec2(1, 0), vec2(2.8, -0.5), 0.7 - at.x * 0.16), china, 0.3)
  paint.bulge(outline(oval(at + vec2(2, 0), vec2(0.85, 0.6)), 0.16), china, 0.2)
  paint.bulge(disc(at, 1.9), china, 1.2)
  flowers = vec2(at.length() - 1.4, stripes(at.y.atan2(at.x), 0.628) * 1.4)
  paint.fill(disc(flowers, 0.2), rgb(0.08, 0.18, 0.6))
  paint.fill(disc(at, 0.85), black)
}

pub fn hat(edit paint: Paint, at: Vec2) {
  braid = straw * (0.7 + stripes(at.length(), 0.3) * 2.5 + noise(at * 6) * 0.2)
  paint.bulge(disc(at, 2.5), braid, 0.4)
  paint.bulge(stroke(vec2(at.x, abs(at.y - 0.2)), vec2(1.2, 0), vec2(2.8, 0.6), 0.22), scarlet, 0.2)
  paint.bulge(disc(at, 1.55), scarlet, 0.2)
  paint.bulge(disc(at, 1.25), braid * 1.2, 0.9)
  paint.fill(disc(at + vec2(0.3, 0.1), 0.4 + noise(at * 4) * 0.3), black)
}

pub fn basket(edit paint: Paint, at: Vec2) {
  wicker = straw * (0.55 + sin(at.y.atan2(at.x) * 22 + at.length() * 8) * 0.25)
  paint.bulge(disc(at, 2.1), wicker, 0.3)
  paint.fill(disc(at, 1.65), black)
  for k in 0..3 {
    ball = at - direction(F32(k) * 2.1 + 0.5) * 0.95
    winding = 0.6 + stripes(ball.dot(direction(F32(k))) + ball.length_squared() * 0.4, 0.24) * 5
    wool = rgb(0.8, 0.15, 0.3).mix(rgb(0.15, 0.5, 0.7), F32(k) / 2)
    paint.bulge(disc(ball, 0.72), wool * winding, 0.6)
  }

  paint.fill(stroke(at, vec2(0.6, 0.5), vec2(2.6, -1.5), 0.06), china)
}

pub fn drum(edit paint: Paint, at: Vec2) {
  paint.bulge(disc(at, 2.05), scarlet, 0.3)
  paint.fill(
    disc(vec2(at.length() - 1.8, stripes(at.y.atan2(at.x), 0.785) * 1.8), 0.14),
    straw * 1.4,
  )
  paint.bulge(disc(at, 1.55), cream, 0.5)
  paint.fill(oval(at + vec2(0.2, 0.3), vec2(0.75, 0.5)) + (noise(at * 4) - 0.5) * 0.4, black)
  drumstick =
    min(stroke(at, vec2(-0.6, 1.1), vec2(2.5, 0.4), 0.1), disc(at - vec2(-0.6, 1.1), 0.26))
  paint.bulge(drumstick, straw, 0.15)
}

pub fn slipper(edit paint: Paint, at: Vec2) {
  sole = box(at, vec2(2.7, 1.25 + at.x * 0.1), 1.15)
  paint.bulge(sole, cream * 0.8, 0.3)
  paint.fill(oval(at + vec2(0.2, 0), vec2(1.1, 0.95)), black)
  paint.bulge(max(sole - 0.1, -disc(at + vec2(1.3, 0), 1.5)), rgb(0.7, 0.2, 0.35), 0.8)
  paint.bulge(disc(at - vec2(1.1, 0), 0.45 + noise(at * 7) * 0.2), china, 0.5)
}

// It has fallen open on its face, and makes a tent.
pub fn book(edit paint: Paint, at: Vec2) {
  paint.bulge(box(at - vec2(0, 0.15), vec2(2, 1.55), 0.05), cream, 0.2)
  paint.bulge(
    box(at, vec2(2.15, 1.5), 0.1),
    rgb(0.12, 0.25, 0.6) * (1.2 - abs(at.x + 0.4) * 0.3),
    0.2,
  )
  paint.fill(outline(box(vec2(abs(at.x) - 1.2, at.y), vec2(0.62, 1.1), 0), 0.04), straw * 1.3)
  paint.fill(
    box(vec2(at.x, stripes(at.y + 0.35, 0.7)), vec2(0.25, 0.05), 0) + max(abs(at.y) - 1.3, 0),
    straw * 1.3,
  )
  paint.fill(disc(at - vec2(0, 1.7), 0.45), black)
}

// Its four flaps are folded back, so that its hoard can be seen inside.
pub fn carton(edit paint: Paint, at: Vec2) {
  // The sides are alike, so each is painted as if it were the one on the right.
  is_sideways = abs(at.x) > abs(at.y)
  side = if is_sideways { at.abs() } else { vec2(abs(at.y), abs(at.x)) }
  is_lit = if is_sideways { at.x < 0 } else { at.y < 0 }
  card = cardboard * (0.85 + noise(at * 5) * 0.15 + stripes(side.y, 0.22) * 1.1)

  paint.bulge(box(at, vec2(1.95, 1.95), 0.1), cardboard * 0.4, 0.4)
  flap = max(box(side - vec2(1.85, 0), vec2(0.5, 1.5), 0.08), side.y + side.x * 0.2 - 1.78)
  paint.bulge(flap, card * (if is_lit { 1.25 } else { 1 }), 0.15)

  // There's torn tape on two flaps, a label on the third, and a red arrow on the last.
  torn = (noise(at * 9) - 0.5) * 0.25
  paint.fill(max(flap, max(abs(at.y) - 0.32, 1.6 + torn - abs(at.x))), cream * 0.9)
  label = (at - vec2(0.45, 1.92)).rotate(direction(0.07))
  paint.fill(box(label, vec2(0.6, 0.27), 0.04), china)
  address = max(box(label, vec2(0.45, 0.19), 0), stripes(label.y, 0.15) - 0.025)
  paint.fill(address, rgb(0.08, 0.18, 0.6))
  arrow = vec2(at.x, abs(at.y + 1.92))
  shaft = stroke(arrow, vec2(-0.6, 0), vec2(0.6, 0), 0.06)
  paint.fill(min(shaft, stroke(arrow, vec2(0.6, 0), vec2(0.3, 0.2), 0.06)), scarlet)

  // The inside darkens toward the bottom, where there's a little straw.
  depth = saturate((1.42 - side.x) / 0.45)
  paint.fill(
    box(at, vec2(1.42, 1.42), 0.03),
    card * (if is_lit { 0.3 } else { 0.55 }) * (1 - depth * 0.6),
  )
  bottom = box(at, vec2(0.97, 0.97), 0.03)
  paint.fill(bottom, cardboard * 0.035)
  paint.fill(max(bottom, abs(noise(at * 2.6 + 7) - 0.5) * 0.5 - 0.012), straw * 0.25)
  paint.fill(outline(box(at, vec2(1.44, 1.44), 0.03), 0.04), cardboard * 1.4)
  paint.fill(disc(at - vec2(-0.75, 1.5), 0.3) + torn * 0.6, black)
}

pub fn hole(edit paint: Paint, at: Vec2) {
  gnawed = disc(at, 1.05) + (noise(at * 3.5) - 0.5) * 0.35
  paint.bulge(gnawed - 0.3, cream * 0.6, 0.3)
  paint.fill(gnawed, black)
}
