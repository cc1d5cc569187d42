// Crumbs, from the mouse's side: smelling them out, carrying them home, and going back for more.
import shading { vec2 }
import ./crumbs { Crumbs }
import ./exploring
import ./grid { Tile }
import ./house { House }
import ./landing
import ./mouse { Mouse }
import ./outing { Outing }

const fetching_speed: F32 = 8

// How far off a crumb can be smelled, in tiles.
const crumb_scent_reach: F32 = 7

// With this many crumbs in the hoard, every mouse that comes home has one.
const plenty: F32 = 400

// How many tiles of confidence a meal gives.
const nourishment: F32 = 2.5

// `number` is the mouse's own, in the ledger.
pub fn forage(edit mouse: Mouse, number: Size, house: House, edit crumbs: Crumbs) {
  claim identical(mouse.body, old mouse.body) and mouse.shelter == old mouse.shelter
  claim identical(mouse.hue, old mouse.hue) and mouse.outings == old mouse.outings
  claim mouse.home == old mouse.home and mouse.is_hidden == old mouse.is_hidden
  claim mouse.mood == old mouse.mood or (old mouse.mood == :exploring and mouse.mood == :sniffing)

  // A mouse makes no crumb and destroys none. It only touches its own, those on its tile or where
  // its own falls, and the hoard that it's hidden in.
  claim crumbs.dropped == old crumbs.dropped and crumbs.eaten >= old crumbs.eaten
  claim is_same_except(old crumbs.mouths, crumbs.mouths, number)
  claim is_same_except(
    old crumbs.floor,
    crumbs.floor,
    if mouse.is_frightened() {
      landing.place_for_crumb(house, mouse.body.tile())
    } else {
      mouse.body.tile()
    },
  )

  claim if (old crumbs).lie_on_bare_floor(house) { crumbs.lie_on_bare_floor(house) }
  claim every refuge: Size {
    refuge == mouse.shelter or crumbs.hoards.get(refuge) == (old crumbs.hoards).get(refuge)
  }

  claim if not mouse.is_hidden {
    identical(crumbs.hoards, old crumbs.hoards) and crumbs.eaten == old crumbs.eaten
  }

  claim if mouse.is_hidden or mouse.is_frightened() { not crumbs.is_carried_by(number) }

  if mouse.is_hidden {
    visit_hoard(edit mouse, number, edit crumbs)
  } else if mouse.is_frightened() and crumbs.is_carried_by(number) {
    crumbs.let_fall(number, landing.place_for_crumb(house, mouse.body.tile()))
  } else if mouse.mood == :exploring and crumbs.pick_up(number, mouse.body.tile()) {
    mouse.larder = mouse.body.tile()
    exploring.stop_short(edit mouse)
  } else if mouse.mood == :exploring {
    follow_nose(edit mouse, house, crumbs)
  }
}

pub spec fn is_same_except(before: [Int], after: [Int], at: Int) -> Bool {
  after.size == before.size and every i, count in after { i == at or count == before[i] }
}

// Mice eat more sparingly from a small hoard.
fn visit_hoard(edit mouse: Mouse, number: Size, edit crumbs: Crumbs) {
  crumbs.hoard(number, mouse.shelter)
  if not replace(edit mouse.is_hungry, false) { return }
  appetite = F32(crumbs.hoards[mouse.shelter]) / plenty
  if mouse.luck.chance(appetite) and crumbs.eat(mouse.shelter) { mouse.confidence += nourishment }
}

// It tries the air in one direction at a time, so a heap is noticed sooner than a stray crumb.
fn follow_nose(edit mouse: Mouse, house: House, crumbs: Crumbs) {
  if mouse.outing.lure is some(lure) and smells_crumb(mouse, lure, house, crumbs) { return }
  offset = vec2(mouse.luck.around(crumb_scent_reach), mouse.luck.around(crumb_scent_reach))
  tile = grid.tile_under(mouse.body.at + offset)
  mouse.outing.lure = if smells_crumb(mouse, tile, house, crumbs) { tile } else { none }
}

fn smells_crumb(mouse: Mouse, tile: Tile, house: House, crumbs: Crumbs) -> Bool {
  crumbs.floor[tile] > 0 and mouse.body.can_smell(house, grid.center_of(tile))
}

// Returns false unless it found a crumb last time, and still knows the way there.
pub fn go_back_for_more(edit mouse: Mouse) -> Bool {
  larder = mouse.larder.take() else return false
  if not mouse.body.head_for(:tile(larder)) { return false }
  mouse.mood = :fetching
  true
}

// Once it's there, or the way turns out to have changed, it has a short look around.
pub fn fetch(edit mouse: Mouse, house: House, seconds: F32) {
  if mouse.body.run(house, fetching_speed * seconds) != :underway {
    (mouse.mood, mouse.outing) = (:exploring, Outing(3, edit mouse.luck))
  }
}
