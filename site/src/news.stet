// What the page knows of the world. The world is too large to keep in a var, so the little that the
// views and handlers need is copied here.
import ./crumbs { Tally }
import ./furniture { Piece }
import ./world { World }

pub var pieces: List<Piece> = []
pub var crumbs = Tally { on_floor: 0, carried: 0, hoarded: 0, eaten: 0, dropped: 0 }

pub fn gather(world: World) {
  @crumbs = world.crumbs.tally()
  if @pieces != world.house.pieces { @pieces = world.house.pieces }
}
