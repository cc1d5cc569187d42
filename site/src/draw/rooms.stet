// The walls and the floors.
import gpu
import graphics { RenderPass }
import shading { Quad, Rgb, Vec2, abs, floor, modulo, noise, random, rgb, smoothstep, vec2 }
import ../floor_plan
import ../grid { Area }
import ./light { Lighting, Window }
import ./shapes { Paint, box, outline, stripes }

pub const outdoors = rgb(0.003, 0.0035, 0.008)
const plaster = rgb(0.026, 0.028, 0.05)

type Flooring = tiles | boards | parquet | threshold

data Floor { center: Vec2, half: Vec2, flooring: Flooring }
data Rug { center: Vec2, half: Vec2, rounding: F32, color: Rgb }

const floors = [
  floor_of(floor_plan.kitchen, :tiles),
  floor_of(floor_plan.dining_room, :parquet),
  floor_of(floor_plan.study, :boards),
  floor_of(floor_plan.parlor, :boards),
  floor_of(floor_plan.hall, :tiles),
  floor_of(floor_plan.bedroom, :parquet),
]

const rugs = [
  Rug { center: vec2(35, 74), half: vec2(21, 12), rounding: 0.5, color: rgb(0.3, 0.07, 0.07) },
  Rug { center: vec2(135, 27), half: vec2(12, 12), rounding: 12, color: rgb(0.07, 0.17, 0.14) },
  Rug { center: vec2(122, 72), half: vec2(13, 9), rounding: 9, color: rgb(0.16, 0.11, 0.22) },
]

fn floor_of(area: Area, flooring: Flooring) -> Floor {
  Floor { center: area.center(), half: area.size() / 2, flooring }
}

pub fn draw(edit pass: RenderPass, lighting: Lighting) {
  pass.fill(pixel => wall_color(pixel.position_2d(), lighting))
  pass.draw_quads(
    gpu.Buffer.of(floors[..] + floor_plan.doorways.map(area => floor_of(area, :threshold))),
    :replace,
    room => Quad.rectangle(room.center, room.half * 2, 0),
    (pixel, room) => room.color_at(pixel.position_2d(), lighting).opaque(),
  )
}

fn wall_color(at: Vec2, lighting: Lighting) -> Rgb {
  var paint = Paint { pixel: lighting.pixel, color: outdoors.opaque() }
  middle = grid.size / 2
  house = box(at - middle, middle - 0.8, 0.6)
  paint.fill(house, plaster * (0.85 + noise(at * 1.5) * 0.3))
  paint.fill(outline(house + 0.15, 0.08), plaster * 1.7)
  for window in light.windows { glaze(edit paint, window.local(at)) }
  paint.color.rgb()
}

fn glaze(edit paint: Paint, at: Vec2) {
  paint.fill(box(at - vec2(0, 0.4), vec2(5.4, 1.1), 0.1), plaster * 2.2)
  paint.fill(box(vec2(abs(at.x) - 2.6, at.y - 0.2), vec2(2.4, 0.3), 0), rgb(0.14, 0.23, 0.42))
}

fn Floor.color_at(self, at: Vec2, lighting: Lighting) -> Rgb {
  var paint = Paint { pixel: lighting.pixel }
  match @flooring {
    :tiles => lay_tiles(edit paint, at)
    :boards => lay_boards(edit paint, at, 2.4, 23)
    :parquet => lay_parquet(edit paint, at)
    :threshold => paint.wash(1, rgb(0.3, 0.2, 0.12))
  }

  for rug in rugs { lay_rug(edit paint, at - rug.center, rug) }

  // The corners of a room are darker than its middle.
  openness = 0.5 + smoothstep(0, -4, box(at - @center, @half, 0)) * 0.5
  paint.under(lighting.at(at) * openness).rgb()
}

fn lay_tiles(edit paint: Paint, at: Vec2) {
  slanted = vec2(at.x + at.y, at.x - at.y) / 6
  is_pale = modulo(floor(slanted.x) + floor(slanted.y), 2) < 0.5
  glaze = if is_pale { rgb(0.17, 0.17, 0.16) } else { rgb(0.09, 0.095, 0.1) }
  paint.wash(1, glaze * (0.85 + noise(at * 0.9) * 0.3))
  paint.fill(min(stripes(slanted.x, 1), stripes(slanted.y, 1)) * 4 - 0.04, rgb(0.05, 0.05, 0.05))
}

fn lay_boards(edit paint: Paint, at: Vec2, width: F32, length: F32) {
  row = floor(at.y / width)
  along = at.x + random(row.to_int_clamped(-999, 999)) * length
  shade = random((row * 31 + floor(along / length)).to_int_clamped(-99_999, 99_999))
  grain = noise(vec2(along * 0.25 + shade * 40, at.y * 4))
  paint.wash(1, rgb(0.24, 0.14, 0.075) * (0.6 + shade * 0.35 + grain * 0.3))
  paint.fill(min(stripes(at.y, width), stripes(along, length)) - 0.04, rgb(0.05, 0.03, 0.02))
}

// Squares of short boards, each at right angles to the next.
fn lay_parquet(edit paint: Paint, at: Vec2) {
  is_turned = modulo(floor(at.x / 6) + floor(at.y / 6), 2) < 0.5
  lay_boards(edit paint, if is_turned { vec2(at.y, at.x) } else { at }, 1.5, 900)
  paint.fill(min(stripes(at.x, 6), stripes(at.y, 6)) - 0.04, rgb(0.05, 0.03, 0.02))
}

fn lay_rug(edit paint: Paint, at: Vec2, rug: Rug) {
  edge = box(at, rug.half, rug.rounding)
  if edge > 0.5 { return }

  lattice = min(stripes(at.x + at.y, 5), stripes(at.x - at.y, 5))
  border = min(outline(edge + 1, 0.25), outline(edge + 2.6, 0.1))
  paint.shadow(edge, 0.4)
  paint.fill(edge, rug.color * (0.7 + noise(at * 5) * 0.3))
  paint.fill(min(border, max(lattice - 0.12, edge + 2.6)), rug.color * 0.8 + rgb(0.08, 0.06, 0.03))
}
