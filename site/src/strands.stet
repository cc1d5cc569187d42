// The mice's stitches, in the form that's sent to the GPU.
import shading { Vec2 }
import ./chart { Needlework, Stitch }
import ./grid

// A knot marks an obstacle, at `to`. A strand that's unpicked takes out the same one sewn earlier.
pub data Strand { from: Vec2, to: Vec2, hue: F32, is_knot: Bool, is_unpicked: Bool = false }

// One frame's work. `changes` go on the cloth that's shown, and `for_spare` on the one that's being
// sewn afresh. If that makes the spare ready, it's shown from then on, and a blank one is begun.
pub data Sewing { changes: List<Strand>, for_spare: List<Strand>, is_spare_ready: Bool }

pub fn Strand.of(stitch: Stitch, hue: F32) -> Strand {
  Strand {
    from: grid.point_of(stitch.from),
    to: grid.point_of(stitch.to),
    hue,
    is_knot: stitch.ground == :solid,
  }
}

pub fn Strand.unpicked(self) -> Strand { Strand { ..self, is_unpicked: true } }

pub fn unpick_all(sewn: [Strand]) -> List<Strand> {
  proved require every strand in sewn { not strand.is_unpicked }
  claim every piece: Strand { copies_drawn(result, piece) == -copies_drawn(sewn, piece) }

  sewn.map(strand => strand.unpicked())
}

pub fn Strand.of_work(work: Needlework, hue: F32) -> Strand {
  strand = Strand.of(work.stitch, hue)
  if work.is_unpicked { strand.unpicked() } else { strand }
}

// What drawing this strand does to the number of copies of `piece` in the picture.
pub spec fn Strand.adds_to(self, piece: Strand) -> Int {
  if not identical(Strand { ..self, is_unpicked: false }, piece) { return 0 }
  if @is_unpicked { -1 } else { 1 }
}

// How many copies of a piece are left once these strands have all been drawn.
pub spec fn copies_drawn(strands: [Strand], piece: Strand) -> Int {
  strands.sum(strand => strand.adds_to(piece))
}

// How many of these stitches look like the piece, in this dye.
pub spec fn copies_among(stitches: [Stitch], hue: F32, piece: Strand) -> Int {
  stitches.sum(stitch => Strand.of(stitch, hue).adds_to(piece))
}

// In any dye, this needlework turns a picture of the first stitches into one of the second.
pub spec fn turns_into(before: [Stitch], needlework: [Needlework], after: [Stitch]) -> Bool {
  every hue: F32 {
    every piece: Strand {
      copies_among(before, hue, piece)
          + needlework.sum(work => Strand.of_work(work, hue).adds_to(piece))
        == copies_among(after, hue, piece)
    }
  }
}
