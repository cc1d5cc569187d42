// The crumbs that lie on the floor, and those that are heaped in hoards. A mouse draws its own.
import gpu
import graphics { RenderPass }
import shading { Quad, Rgba, Vec2, direction, noise, random, rgb, sin, sqrt, vec2 }
import ../crumbs { Crumbs }
import ../grid { Tile }
import ../world { World }
import ./light { Lighting }
import ./shapes { Paint, disc, golden_angle }

// Any more than these would only be hidden by the others.
const most_on_a_tile = 12
const most_in_a_heap = 300

pub data Morsel { at: Vec2, quirk: F32 }

// Mice run over the crumbs in the open. Those that lie by a piece have to be drawn after it, or its
// rim and its shadow would hide them.
pub data Fallen { in_the_open: List<Morsel> = [], by_pieces: List<Morsel> = [] }

pub fn fallen(world: World) -> Fallen {
  surrounds = world.house.pieces.map((_, piece) => piece.area().grown_by(1))
  var found = Fallen {}
  for tile in 0..grid.tile_count {
    if world.crumbs.floor[tile] == 0 { continue }
    edit morsels = if surrounds.any(area => area.has(tile)) {
      found.by_pieces
    } else {
      found.in_the_open
    }

    morsels.append(on_tile(tile, world.crumbs))
  }

  found
}

pub fn on_tile(tile: Tile, crumbs: Crumbs) -> List<Morsel> {
  List.filled_by(min(crumbs.floor[tile], most_on_a_tile), k => {
    seed = (tile * most_on_a_tile + k) * 3
    at = grid.center_of(tile) + (vec2(random(seed), random(seed + 1)) - 0.5) * 0.9
    Morsel { at, quirk: random(seed + 2) }
  })
}

// A hoard spills out of the top of its refuge, in a spiral like a sunflower's seeds.
pub fn draw_hoards(edit pass: RenderPass, world: World, lighting: Lighting) {
  var morsels = List<Morsel>()
  for refuge, hoard in world.crumbs.hoards {
    center = world.house.pieces[refuge].center()
    for k in reverse 0..min(hoard, most_in_a_heap) {
      at = center + direction(F32(k) * golden_angle) * (sqrt(F32(k)) * 0.11)
      morsels.push(Morsel { at, quirk: random(k) })
    }
  }

  draw(edit pass, morsels, lighting)
}

pub fn draw(edit pass: RenderPass, morsels: [Morsel], lighting: Lighting) {
  pass.draw_quads(
    gpu.Buffer.of(morsels),
    :premultiplied,
    morsel => Quad.square(morsel.at, 0.45),
    (pixel, morsel) => morsel.color_at(pixel.position_2d(), lighting),
  )
}

fn Morsel.color_at(self, point: Vec2, lighting: Lighting) -> Rgba {
  var paint = Paint { pixel: lighting.pixel }
  paint_crumb(edit paint, point - @at, @quirk)
  paint.under(shading.gray(1.05 + sin(lighting.time * 2 + @quirk * 40) * 0.2))
}

pub fn paint_crumb(edit paint: Paint, at: Vec2, quirk: F32) {
  lump = disc(at, 0.1 + quirk * 0.08 + noise(at * 7 + quirk * 90) * 0.1)
  paint.shadow(lump - 0.03, 0.12)
  paint.bulge(lump, rgb(1, 0.62 + quirk * 0.2, 0.16 + quirk * 0.14), 0.1)
}
