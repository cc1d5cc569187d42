// The ways of the mice who live in one refuge. They leave by a few favorite runs, and dye their
// thread alike, which is what makes each blossom look like one flower.
import math { tau }
import ./floor_plan
import ./luck { Luck }

// `hue` goes once around the rainbow from 0.0 to 1.0. `share` is how many mice start here, beside
// the other nests.
pub data Nest { hue: F32, runs: Int, share: Int }

pub const all: [Nest; floor_plan.refuge_count] = [
  Nest { hue: 0.08, runs: 7, share: 5 },
  Nest { hue: 0.92, runs: 6, share: 5 },
  Nest { hue: 0.5, runs: 5, share: 4 },
  Nest { hue: 0.58, runs: 8, share: 5 },
  Nest { hue: 0.13, runs: 5, share: 4 },
  Nest { hue: 0.99, runs: 6, share: 5 },
  Nest { hue: 0.36, runs: 6, share: 3 },
  Nest { hue: 0.74, runs: 6, share: 3 },
  Nest { hue: 0.82, runs: 8, share: 2 },
  Nest { hue: 0.2, runs: 6, share: 0 },
  Nest { hue: 0.44, runs: 8, share: 0 },
]

// The angle of one of the nest's runs.
pub fn Nest.bearing(self, edit luck: Luck) -> F32 {
  (F32(luck.below(@runs)) + 0.5) * tau / F32(@runs) + luck.around(0.13)
}

// The home of each mouse at nightfall, in proportion to the nests' shares.
pub fn first_homes(mouse_count: Size) -> List<Size> {
  var places = List<Size>()
  for number, nest in all { places.grow_by(nest.share, number) }
  List.filled_by(mouse_count, mouse => places[mouse % places.size])
}
