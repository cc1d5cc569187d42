// The mice's stitches, in the form that's sent to the GPU.
import shading { Vec2 }
import ./chart { Stitch }
import ./grid

// `amount` is 1 to sew the strand, and -1 to unpick it. A knot marks an obstacle, at `to`.
pub data Strand { from: Vec2, to: Vec2, hue: F32, is_knot: Bool, amount: F32 = 1 }

pub fn Strand.of(stitch: Stitch, hue: F32) -> Strand {
  Strand {
    from: grid.point_of(stitch.from),
    to: grid.point_of(stitch.to),
    hue,
    is_knot: stitch.ground == :solid,
  }
}

pub fn Strand.unpicked(self) -> Strand { Strand { ..self, amount: -1 } }
