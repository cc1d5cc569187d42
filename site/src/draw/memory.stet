// The house as one mouse believes it to be. The real house fades, and its chart is laid on top.
import gpu
import graphics { RenderPass }
import shading { Quad, Rgb, Vec2, abs, exp, gray, rgb, sin, white }
import ../grid
import ../house { Ground, House }
import ../mouse { Mouse }
import ./cloth
import ./light { Lighting }
import ./shapes { Paint, box }

const warning = rgb(0.9, 0.04, 0.02)

data Memory { at: Vec2, ground: Ground, is_out_of_date: Bool }

pub fn draw(edit pass: RenderPass, mouse: Mouse, house: House, lighting: Lighting) {
  pass.fill_with_alpha(:multiply, _ => gray(0.4).opaque())
  dye = cloth.dye(mouse.hue)
  draw_tiles(edit pass, mouse, house, dye, lighting)
  pass.draw_quads(
    gpu.Buffer.of(mouse.strands()),
    :max,
    strand => cloth.quad_of(strand, 0.04 + lighting.pixel * 0.7),
    (pixel, strand) => (dye.mix(white, 0.2) * cloth.coverage(strand, pixel.uv)).opaque(),
  )
  if mouse.is_on_route() { draw_route(edit pass, mouse, lighting) }
  draw_halo(edit pass, mouse.body.at, lighting)
}

fn draw_tiles(edit pass: RenderPass, mouse: Mouse, house: House, dye: Rgb, lighting: Lighting) {
  chart = mouse.body.chart
  memories = chart.stitches.map((tile, stitch) => Memory {
    at: grid.center_of(tile),
    ground: stitch.ground,
    is_out_of_date: chart.is_wrong_about(house, tile),
  })

  pass.draw_quads(
    gpu.Buffer.of(memories),
    :premultiplied,
    memory => Quad.square(memory.at, 0.5),
    (pixel, memory) => {
      var paint = Paint { pixel: lighting.pixel }
      tile = box(pixel.position_2d() - memory.at, Vec2.zero() + 0.45, 0.12)
      paint.fill(tile, match memory.ground {
        :floor => dye * 0.08 + 0.012
        :solid => gray(0.25)
        :refuge => dye * 0.45 + 0.1
      })

      if memory.is_out_of_date { paint.wash(paint.cover(tile) * 0.75, warning) }
      paint.color * 0.85
    },
  )
}

// Beads of light run along the rest of its route, in the direction that it's going.
fn draw_route(edit pass: RenderPass, mouse: Mouse, lighting: Lighting) {
  route = mouse.body.route
  beads = List.filled_by(max(route.size - mouse.body.next, 0), k => {
    step = mouse.body.next + k
    (grid.center_of(route[step]), 0.7 + sin(F32(step) * 0.8 - lighting.time * 9) * 0.3)
  })

  pass.draw_quads(
    gpu.Buffer.of(beads),
    :alpha,
    bead => Quad.square(bead.0, 0.3),
    (pixel, bead) => white.with_alpha(
      shading.smoothstep(0.5, 0.3, (pixel.uv - 0.5).length()) * bead.1
    ),
  )
}

fn draw_halo(edit pass: RenderPass, at: Vec2, lighting: Lighting) {
  pass.draw_quads(
    gpu.Buffer.of([at]),
    :add,
    center => Quad.square(center, 2.4),
    (pixel, center) => {
      from_ring = abs((pixel.position_2d() - center).length() - 1.6)
      rgb(1, 0.8, 0.5).with_alpha(exp(-from_ring / (0.03 + lighting.pixel * 0.5)))
    },
  )
}
