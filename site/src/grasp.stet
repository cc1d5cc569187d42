// The piece that the viewer holds, by the pointer or by the keyboard's ring.
import shading { Vec2 }
import ./grid
import ./news
import ./orders

// `offset` is from the piece's corner to the point where it was grasped. If the ring holds it,
// `ring_at` is where in the house the ring has taken that point.
data Grasp { piece: Size, offset: Vec2, ring_at: Vec2? = none }

var held: Grasp? = none

pub live is_holding = @held is not none
pub live ring_at: Vec2? = @held?.ring_at

pub fn can_take(at: Vec2) -> Bool { grasp_at(at) is not none }

pub fn take_by_pointer(at: Vec2) { @held = grasp_at(at) }

pub fn take_by_ring(at: Vec2) {
  @held = grasp_at(at).map(grasp => Grasp { ..grasp, ring_at: at })
}

pub fn let_go() { @held = none }

// Pushes the piece that's held, so that the point where it was grasped comes here.
pub fn drag_to(at: Vec2) {
  grasp = @held else return
  corner = (at - grasp.offset).map(shading.round)
  (left, top) = (corner.x.to_int_clamped(0, grid.width), corner.y.to_int_clamped(0, grid.height))
  orders.give(:push(grasp.piece, left, top))
}

pub fn drag_by_ring(to: Vec2) {
  if edit @held is some(grasp) { grasp.ring_at = to }
  drag_to(to)
}

fn grasp_at(at: Vec2) -> Grasp? {
  for number, piece in news.pieces {
    if piece.is_movable() and piece.covers(grid.tile_under(at)) {
      return Grasp { piece: number, offset: at - shading.vec2(F32(piece.left), F32(piece.top)) }
    }
  }

  none
}
