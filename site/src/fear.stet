// What a frightened mouse does. It freezes for an instant, and then runs for the nearest refuge
// that it knows. If it knows no way to any, it's lost, and has to grope about until it finds one.
import math { tau }
import ./homes
import ./house { House }
import ./mouse { Mouse, least_confidence }
import ./outing { Outing }
import ./routes { is_cut_off }

const fleeing_speed: F32 = 14
const groping_speed: F32 = 4

// How far off a lost mouse can smell a refuge, in tiles.
const refuge_scent_reach: F32 = 35

// How many seconds in all it goes by one refuge's scent before it gives up on that one.
const patience: F32 = 30

// A fleeing mouse is on a shortest way to a refuge that it knows, and a lost one knows of none.
pub spec fn heeds_its_map(mouse: Mouse) -> Bool {
  match mouse.mood {
    :fleeing => mouse.body.is_bound_for(:any_refuge)
    :lost => is_cut_off(mouse.body.chart, :any_refuge)
    else => true
  }
}

// A frozen mouse stays put, and a fleeing one can only step onto the next tile of its route.
pub spec fn keeps_to_its_route(before: Mouse, after: Mouse) -> Bool {
  after.body.tile() == before.body.tile() or match before.mood {
    :frozen => false
    :fleeing => before.body.route.get(before.body.next) == after.body.tile()
    else => true
  }
}

// Nothing ends a fright but a refuge that's really there.
pub spec fn is_calmed_only_by_shelter(before: Mouse, after: Mouse, house: House) -> Bool {
  if before.is_frightened() and not after.is_frightened() {
    after.mood == :resting and house.refuge_at(after.body.tile()) == after.shelter
  } else {
    true
  }
}

// A mouse that's already safe only lies low for longer.
pub fn startle(edit mouse: Mouse, delay: F32) {
  claim identical(mouse.body, old mouse.body)

  if mouse.mood == :resting {
    if mouse.wait < 1 { mouse.wait = mouse.luck.between(2, 8) }
  } else if not mouse.is_frightened() {
    freeze(edit mouse, delay)
  }
}

pub fn freeze(edit mouse: Mouse, delay: F32) {
  (mouse.mood, mouse.wait) = (:frozen, delay)
  mouse.confidence = max(mouse.confidence * 0.85, least_confidence)
}

// It makes sure of where it is before it runs.
pub fn come_to(edit mouse: Mouse, house: House) {
  mouse.body.feel_around(house)
  flee(edit mouse)
}

// Whenever the mouse knows a way to a refuge, it takes the shortest of them all.
pub fn flee(edit mouse: Mouse) {
  claim identical(mouse.body.chart, old mouse.body.chart)
  claim mouse.mood is :fleeing | :lost and heeds_its_map(mouse)
  claim if mouse.mood == :fleeing { mouse.body.next == 1 }

  (mouse.mood, mouse.wait) = (if mouse.body.head_for(:any_refuge) { :fleeing } else { :lost }, 0)
}

// If the house turns out not to match its chart, it thinks again with what it has just learned.
pub fn keep_fleeing(edit mouse: Mouse, house: House, seconds: F32) {
  progress = mouse.body.run(house, fleeing_speed * seconds)
  if house.refuge_at(mouse.body.tile()) is some(refuge) {
    homes.take_shelter(edit mouse, house, refuge)
  } else if progress != :underway {
    come_to(edit mouse, house)
  }
}

// Only a tile that's new or has changed can join up a way, so that's when it thinks again.
pub fn grope(edit mouse: Mouse, house: House, seconds: F32) {
  if house.refuge_at(mouse.body.tile()) is some(refuge) {
    homes.take_shelter(edit mouse, house, refuge)
  } else if mouse.wait > 0 {
    if mouse.sought_refuge is some(refuge) {
      mouse.seconds_seeking.get_or_insert(refuge, 0) += seconds
    }

    encounter = mouse.outing.advance(edit mouse.body, house, mouse.body.at, groping_speed * seconds)
    if encounter is :new_tile | :surprise and mouse.body.head_for(:any_refuge) {
      mouse.mood = :fleeing
    }
  } else {
    cast_about(edit mouse, house)
  }
}

// A scent may come from behind furniture, so it doesn't always follow its nose.
fn cast_about(edit mouse: Mouse, house: House) {
  claim identical(mouse.body.chart, old mouse.body.chart) and mouse.mood == old mouse.mood

  mouse.outing = Outing(20, edit mouse.luck)
  mouse.wait = mouse.luck.between(1, 4)
  mouse.sought_refuge = refuge_to_seek(mouse, house)
  if mouse.sought_refuge is some(refuge) and mouse.luck.chance(0.7) {
    mouse.body.turn_toward(house.pieces[refuge].center() - mouse.body.at, tau)
  } else {
    mouse.body.heading += mouse.luck.around(2)
  }
}

// The nearest refuge that it can smell, and hasn't given up on.
fn refuge_to_seek(mouse: Mouse, house: House) -> Size? {
  smelled = house.pieces.filter((number, piece) => {
    piece.kind.is_refuge
      and (mouse.seconds_seeking.get(number) else 0) < patience
      and (piece.center() - mouse.body.at).length() < refuge_scent_reach
      and mouse.body.can_smell(house, piece.center())
  })

  smelled.keys().min_by(number => (smelled[number].center() - mouse.body.at).length())
}
