// What the page knows of the world. The world is too large to keep in a var, so the little that the
// views and handlers need is copied here.
import ./furniture { Piece }
import ./world { World }

pub var pieces: List<Piece> = []

pub fn gather(world: World) {
  if @pieces != world.house.pieces { @pieces = world.house.pieces }
}
