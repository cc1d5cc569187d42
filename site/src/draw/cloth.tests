import ../body { Body }
import ../helpers { house_with }

// How much of the cloth a strand covers, in texels. The GPU paints those whose middles are in its
// quad.
fn texels_covered(strand: Strand) -> F32 {
  quad = quad_of(strand, thread_radius)
  area = quad.across.cross(quad.down)
  if area == 0 { return 0 }

  var covered: F32 = 0
  nearest = ((quad.center / texel).map(shading.floor) + 0.5) * texel
  for row in -40..=40 {
    for column in -40..=40 {
      offset = nearest + vec2(F32(column), F32(row)) * texel - quad.center
      inside = vec2(offset.cross(quad.down), quad.across.cross(offset)) / area
      if inside.max_abs_component() < 1 { covered += coverage(strand, inside / 2 + 0.5) }
    }
  }

  covered
}

test "a mouse that cuts across a corner has thread to show for all three tiles" {
  house = house_with([])
  var body = Body(house, vec2(20.9, 20.9))
  body.shift(house, vec2(0.2, 0.2))
  strands = body.chart.stitches.map((_, stitch) => Strand.of(stitch, 0))
  expect strands.map(strand => texels_covered(strand) >= 1) == [true, true, true]
}

// In 128ths of a tile, as a Spot has it. Short strands are the likeliest to miss every texel.
type Reach = Int where 0 <= it <= 256

test "every strand shows, wherever it lies and however short it is" (
  from: grid.Spot,
  across: Reach,
  down: Reach,
  is_knot: Bool,
) {
  start = grid.point_of(from)
  way = vec2(F32(across), F32(down)) / each(F32(128), 1024, -128, -1024)
  end = grid.point_of(grid.spot_at(start + way))
  expect texels_covered(Strand { from: start, to: end, hue: 0, is_knot }) >= 1
}
