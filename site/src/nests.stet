// The mice who live in one refuge. They leave by a few favorite runs, and dye their thread alike,
// which is what makes each blossom look like one flower.
//
// If the same mice explored forever, the floor would end as one mat of thread. So each nest has
// seasons. When one ends, its mice wind up their thread and leave, and pups start a new blossom.
import math { tau }
import shading
import ./crumbs { Crumbs }
import ./floor_plan { refuges_at_nightfall }
import ./luck { Luck }

// `hue` goes once around the rainbow from 0.0 to 1.0. `share` is the nest's part of all the mice.
pub data Nest { hue: F32, share: Int, season_length: F32, season_age: F32 = 0, residents: Int = 0 }

// Each refuge's nest, by its number.
pub type Nests = Map<Size, Nest>

// How a refuge's nest starts out. `runs` is how many directions its loops start in, which no season
// changes.
pub data Plan { hue: F32, runs: Int, share: Int, season_length: F32, starts_empty: Bool = false }

pub const at_nightfall: [Plan; refuges_at_nightfall] = [
  Plan { hue: 0.1, runs: 7, share: 25, season_length: 450 },
  Plan { hue: 0.93, runs: 6, share: 25, season_length: 290 },
  Plan { hue: 0.55, runs: 5, share: 20, season_length: 370 },
  Plan { hue: 0.64, runs: 8, share: 25, season_length: 210 },
  Plan { hue: 0.16, runs: 5, share: 20, season_length: 490 },
  Plan { hue: 0.01, runs: 6, share: 25, season_length: 410 },
  Plan { hue: 0.47, runs: 6, share: 15, season_length: 330 },
  Plan { hue: 0.76, runs: 6, share: 15, season_length: 170 },
  Plan { hue: 0.84, runs: 8, share: 10, season_length: 250 },
  Plan { hue: 0.13, runs: 6, share: 10, season_length: 600, starts_empty: true },
  Plan { hue: 0.6, runs: 8, share: 10, season_length: 640, starts_empty: true },
]

const all_shares = at_nightfall.sum(plan => plan.share)

// A box's room is on top of the others', and comes to 60 of 2,000 mice.
const box_share = 6
const box_runs = 6

pub fn first_nests() -> Nests {
  var all = Map<Size, Nest>()
  for refuge, plan in at_nightfall {
    all[refuge] = Nest { hue: plan.hue, share: plan.share, season_length: plan.season_length }
  }

  all
}

// A new box's nest. Of several colors, it takes the one that's least like any other nest's.
pub fn for_box(others: [Nest], edit luck: Luck) -> Nest {
  hues = List.filled_by(12, _ => shading.fract(luck.between(0.45, 1.18)))
  hue = hues.max_by(hue => others.map(other => hues_apart(hue, other.hue)).min() else 1)
  Nest {
    hue: hue else panic("there are twelve"),
    share: box_share,
    season_length: luck.between(300, 450),
  }
}

fn hues_apart(a: F32, b: F32) -> F32 { (shading.fract(a - b + 0.5) - 0.5).abs() }

// The angle of one of a refuge's runs. Any refuge that wasn't there at nightfall is a box.
pub fn bearing(refuge: Size, edit luck: Luck) -> F32 {
  runs = if refuge < refuges_at_nightfall { at_nightfall[refuge].runs } else { box_runs }
  (F32(luck.below(runs)) + 0.5) * tau / F32(runs) + luck.around(0.13)
}

// The home of each mouse at nightfall, in proportion to the nests' shares, which come in fives.
pub fn first_homes(mouse_count: Size) -> List<Size> {
  claim result.size == mouse_count

  var places = List<Size>()
  for refuge, plan in at_nightfall {
    if not plan.starts_empty { places.grow_by(plan.share / 5, refuge) }
  }

  List.filled_by(mouse_count, mouse => places[mouse % places.size])
}

pub fn Nest.step(edit self, seconds: F32, edit luck: Luck) {
  @season_age += seconds
  if @season_age < @season_length { return }
  (@season_age, @season_length) = (0, luck.between(300, 450))

  // The next color is well away from the last, and is never a muddy yellow-green.
  @hue = shading.fract(@hue + luck.between(0.2, 0.4))
  if 0.18 < @hue < 0.45 { @hue += 0.28 }
}

// How many more mice a refuge could keep. A hoard makes room for more.
pub fn room_in(nests: Nests, refuge: Size, crumbs: Crumbs) -> Int {
  nest = nests[refuge]
  crumbs.mouths.size * nest.share / all_shares + crumbs.hoards[refuge] / 2 - nest.residents
}
