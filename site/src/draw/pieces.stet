// Draws each piece of furniture where it stands.
import gpu
import graphics { RenderPass }
import shading { Quad, Rgba, Vec2, rgb, vec2 }
import ../furniture { Kind }
import ../world { World }
import ./furnishings
import ./hideouts
import ./light { Lighting }
import ./shapes { Paint, box }

// How far a piece's shadow, or a spout or a leaf, may reach beyond the tiles that it covers.
const overhang: F32 = 2.5

data Figure { kind: Kind, center: Vec2, half: Vec2, is_round: Bool, is_refuge: Bool }

pub fn draw(edit pass: RenderPass, world: World, lighting: Lighting) {
  figures = world.house.pieces.map((_, piece) => Figure {
    kind: piece.kind,
    center: piece.center(),
    half: piece.area().size() / 2,
    is_round: piece.kind.is_round,
    is_refuge: piece.kind.is_refuge,
  })

  pass.draw_quads(
    gpu.Buffer.of(figures),
    :premultiplied,
    figure => Quad.rectangle(figure.center, (figure.half + overhang) * 2, 0),
    (pixel, figure) => figure.color_at(pixel.position_2d(), lighting),
  )
}

fn Figure.color_at(self, point: Vec2, lighting: Lighting) -> Rgba {
  (at, half) = (point - @center, @half)
  var paint = Paint { pixel: lighting.pixel }
  if not @is_refuge {
    paint.shadow(box(at - vec2(0.4, 0.6), half, if @is_round { half.x } else { 0.6 }), 1.2)
  }

  match @kind {
    :stove => furnishings.stove(edit paint, at, half)
    :tea_table => furnishings.tea_table(edit paint, at, half)
    :dining_table => furnishings.dining_table(edit paint, at, half)
    :chair => furnishings.chair(edit paint, at, half)
    :sofa => furnishings.sofa(edit paint, at, half, 3, rgb(0.13, 0.32, 0.36))
    :armchair => furnishings.sofa(edit paint, at, half, 1, rgb(0.45, 0.13, 0.12))
    :piano => furnishings.piano(edit paint, at, half)
    :desk => furnishings.desk(edit paint, at, half)
    :bed => furnishings.bed(edit paint, at, half, lighting.time)
    :trunk => furnishings.trunk(edit paint, at, half)
    :fern => furnishings.fern(edit paint, at, half)
    :teapot => hideouts.teapot(edit paint, at)
    :hat => hideouts.hat(edit paint, at)
    :basket => hideouts.basket(edit paint, at)
    :drum => hideouts.drum(edit paint, at)
    :slipper => hideouts.slipper(edit paint, at)
    :book => hideouts.book(edit paint, at)
    :hole => hideouts.hole(edit paint, at)
    :box => hideouts.carton(edit paint, at)
  }

  // Furniture is a little brighter than the floor, so that it can be made out in the dark.
  paint.under(lighting.at(point) + rgb(0.1, 0.09, 0.1))
}
