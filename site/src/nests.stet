// The mice who live in one refuge. They leave by a few favorite runs, and dye their thread alike,
// which is what makes each blossom look like one flower.
//
// If the same mice explored forever, the floor would end as one mat of thread. So each nest has
// seasons. When one ends, its mice wind up their thread and leave, and pups start a new blossom.
import math { tau }
import shading
import ./crumbs { Crumbs }
import ./floor_plan { refuge_count }
import ./luck { Luck }

// `hue` goes once around the rainbow from 0.0 to 1.0. `share` is the nest's part of all the mice.
pub data Nest {
  hue: F32,
  runs: Int,
  share: Int,
  starts_empty: Bool = false,
  season_length: F32,
  season_age: F32 = 0,
  residents: Int = 0,
}

// Each refuge's nest, by its number.
pub type Nests = Map<Size, Nest>

pub const at_nightfall: [Nest; refuge_count] = [
  Nest { hue: 0.1, runs: 7, share: 5, season_length: 450 },
  Nest { hue: 0.93, runs: 6, share: 5, season_length: 290 },
  Nest { hue: 0.55, runs: 5, share: 4, season_length: 370 },
  Nest { hue: 0.64, runs: 8, share: 5, season_length: 210 },
  Nest { hue: 0.16, runs: 5, share: 4, season_length: 490 },
  Nest { hue: 0.01, runs: 6, share: 5, season_length: 410 },
  Nest { hue: 0.47, runs: 6, share: 3, season_length: 330 },
  Nest { hue: 0.76, runs: 6, share: 3, season_length: 170 },
  Nest { hue: 0.84, runs: 8, share: 2, season_length: 250 },
  Nest { hue: 0.13, runs: 6, share: 2, season_length: 600, starts_empty: true },
  Nest { hue: 0.6, runs: 8, share: 2, season_length: 640, starts_empty: true },
]

const all_shares = at_nightfall.sum(nest => nest.share)

pub fn first_nests() -> Nests {
  Map.of_pairs(List.filled_by(refuge_count, refuge => (refuge, at_nightfall[refuge])))
}

// The angle of one of a nest's runs.
pub fn bearing(refuge: Size, edit luck: Luck) -> F32 {
  runs = at_nightfall[refuge].runs
  (F32(luck.below(runs)) + 0.5) * tau / F32(runs) + luck.around(0.13)
}

// The home of each mouse at nightfall, in proportion to the nests' shares.
pub fn first_homes(mouse_count: Size) -> List<Size> {
  var places = List<Size>()
  for number, nest in at_nightfall {
    if not nest.starts_empty { places.grow_by(nest.share, number) }
  }

  List.filled_by(mouse_count, mouse => places[mouse % places.size])
}

pub fn Nest.step(edit self, seconds: F32, edit luck: Luck) {
  @season_age += seconds
  if @season_age < @season_length { return }
  (@season_age, @season_length) = (0, luck.between(300, 450))

  // The next color is well away from the last, and is never a muddy yellow-green.
  @hue = shading.fract(@hue + luck.between(0.2, 0.4))
  if 0.18 < @hue < 0.45 { @hue += 0.28 }
}

// How many more mice a refuge could keep. A hoard makes room for more.
pub fn room_in(nests: Nests, refuge: Size, crumbs: Crumbs) -> Int {
  nest = nests[refuge]
  crumbs.mouths.size * nest.share / all_shares + crumbs.hoards[refuge] / 2 - nest.residents
}
