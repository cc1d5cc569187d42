// The mice, seen from above. Each is painted facing right, in tiles from the middle of its back.
import gpu
import graphics { RenderPass }
import shading { Quad, Rgba, Vec2, abs, black, direction, mix, random, rgb, sin, vec2 }
import ../mouse { Mouse }
import ../world { World }
import ./cloth
import ./light { Lighting }
import ./morsels
import ./shapes { Paint, disc, mirrored, oval }

const pink = rgb(0.95, 0.45, 0.42)

// `pace` is 0.0 while it's still and 1.0 at a sprint. `quirk` is a random number of its own.
data Figure { at: Vec2, heading: F32, hue: F32, pace: F32, quirk: F32, has_crumb: Bool }

fn figure_of(mouse: Mouse, has_crumb: Bool) -> Figure {
  pace: F32 = match mouse.mood {
    :sniffing | :frozen => 0
    :resting | :exploring | :lost => 0.35
    :fetching | :bound_for_outpost | :racing_home | :fleeing => 1
  }

  Figure {
    at: mouse.body.at,
    heading: mouse.body.heading,
    hue: mouse.hue,
    pace,
    quirk: random(mouse.tag),
    has_crumb,
  }
}

// Draws `count` of the mice, unless they're hidden.
pub fn draw(edit pass: RenderPass, world: World, first: Size, count: Size, lighting: Lighting) {
  var figures = List<Figure>()
  for number in first..first + count {
    mouse = world.mice[number]
    if not mouse.is_hidden {
      figures.push(figure_of(mouse, world.crumbs.is_carried_by(number)))
    }
  }

  pass.draw_quads(
    gpu.Buffer.of(figures),
    :premultiplied,
    figure => Quad.rectangle(
      figure.at - direction(figure.heading) * 0.1,
      vec2(2.5, 1.2),
      figure.heading,
    ),
    (pixel, figure) => figure.color_at(pixel.position_2d(), lighting),
  )
}

fn Figure.color_at(self, point: Vec2, lighting: Lighting) -> Rgba {
  stretch = 1 + @pace * 0.2
  at = (point - @at).rotate(direction(-@heading)) * vec2(1 / stretch, stretch)
  stride = lighting.time * mix(5, 26, @pace) + @quirk * 50
  fur = rgb(0.62, 0.5, 0.4).mix(rgb(0.8, 0.78, 0.76), @quirk)
  var paint = Paint { pixel: lighting.pixel }

  // The tail is the color of the thread that runs from it.
  sway = sin(stride + at.x * 5) * (at.x + 0.25) * 0.16
  paint.fill(max(abs(at.y - sway) - 0.03, abs(at.x + 0.65) - 0.4), cloth.dye(@hue).mix(pink, 0.3))

  // A mouse that has stopped casts about with its nose.
  head = (at - vec2(0.12, 0)).rotate(direction(sin(stride) * mix(0.5, 0.05, min(@pace * 3, 1))))
  skull = oval(head - vec2(0.16, 0), vec2(0.26, 0.15 - head.x * 0.12))
  trunk = min(oval(at + vec2(0.08, 0), vec2(0.33, 0.21)), skull)
  paint.shadow(trunk - 0.06, 0.2)
  paint.bulge(trunk, fur, 0.2)
  paint.fill(disc(mirrored(head) - vec2(0.06, 0.17), 0.095), fur * 0.7)
  paint.fill(disc(mirrored(head) - vec2(0.08, 0.18), 0.065), pink)
  paint.fill(disc(mirrored(head) - vec2(0.26, 0.065), 0.028), black)
  paint.fill(disc(head - vec2(0.42, 0), 0.035), pink)
  if @has_crumb {
    morsels.paint_crumb(edit paint, head - vec2(0.52, 0), @quirk)
  }

  paint.under(lighting.at(point) * 0.6 + 0.55)
}
