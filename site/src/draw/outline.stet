// What a click with the Box tool would do. Each outcome has a shape as well as a color.
import gpu
import graphics { RenderPass }
import shading { Quad, Rgba, Vec2, rgb, vec2 }
import ../boxes { Intent }
import ../house { House }
import ./light { Lighting }
import ./shapes { Paint, box, outline, stroke }

type Outcome = fits | refused | taken

data Figure { center: Vec2, half: Vec2, outcome: Outcome }

pub fn draw(edit pass: RenderPass, intent: Intent, house: House, lighting: Lighting) {
  (piece, outcome) = match intent {
    :take_away(number) => (house.pieces[number], Outcome.taken)
    :set_down(piece) if house.refusal_of(piece) is none => (piece, Outcome.fits)
    :set_down(piece) => (piece, Outcome.refused)
  }

  pass.draw_quads(
    gpu.Buffer.of([Figure { center: piece.center(), half: piece.area().size() / 2, outcome }]),
    :premultiplied,
    figure => Quad.rectangle(figure.center, (figure.half + 1.5) * 2, 0),
    (pixel, figure) => figure.color_at(pixel.position_2d(), lighting),
  )
}

fn Figure.color_at(self, point: Vec2, lighting: Lighting) -> Rgba {
  at = point - @center
  (corner, width) = (at.abs(), 0.04 + lighting.pixel)
  minus = stroke(corner, Vec2.zero(), vec2(0.8, 0), width)
  (sign, color) = match @outcome {
    :fits => (min(minus, stroke(corner, Vec2.zero(), vec2(0, 0.8), width)), rgb(0.3, 1, 0.45))
    :refused => (stroke(corner, Vec2.zero(), @half, width), rgb(1, 0.06, 0.04))
    :taken => (minus, rgb(1, 1, 1))
  }

  lines = min(outline(box(at, @half, 0.1), width), sign)
  var paint = Paint { pixel: lighting.pixel }
  paint.shadow(lines, 0.1 + lighting.pixel * 2)
  paint.fill(lines, color)
  paint.color
}
