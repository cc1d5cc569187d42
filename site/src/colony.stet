// What happens to a mouse as one of many: moving house, and making way for the next generation.
import ./crumbs { Crumbs }
import ./homes
import ./luck { Luck }
import ./mouse { Mouse }
import ./nests { Nest, Nests, room_in }

const seconds_to_wilt: F32 = 30

// A mouse whose box has been taken away lives nowhere, whether or not it knows.
pub fn take_census(edit all: Nests, mice: [Mouse]) {
  for _, edit nest in all { nest.residents = 0 }
  for mouse in mice {
    if edit all.get(mouse.home) is some(nest) { nest.residents += 1 }
  }
}

// A mouse that wakes in a strange refuge may stay for good, especially if it's roomier than home.
pub fn consider_staying(edit mouse: Mouse, all: Nests, crumbs: Crumbs) {
  room_at_home = if all.has(mouse.home) { room_in(all, mouse.home, crumbs) } else { 0 }
  is_roomier = room_in(all, mouse.shelter, crumbs) > room_at_home
  if mouse.luck.chance(if is_roomier { 0.6 } else { 0.1 }) { homes.stay_for_good(edit mouse) }
}

// The mice of a past season leave a few at a time, so that their blossom thins out gradually.
pub fn decides_to_leave(edit mouse: Mouse, nest: Nest) -> Bool {
  mouse.seconds_in_home > nest.season_age + 1
    and mouse.luck.chance(nest.season_age / seconds_to_wilt)
}

// A pup is usually born where a mouse has left, and otherwise wherever a family has the most room.
// The census won't do to tell who lives where, since a mouse may have moved in this very step.
pub fn birthplace(
  vacated: Size,
  all: Nests,
  mice: [Mouse],
  crumbs: Crumbs,
  edit luck: Luck,
) -> Size {
  claim result == vacated or mice.any(mouse => mouse.home == result)

  var best = vacated
  if luck.chance(0.7) { return best }
  for refuge, _ in all {
    is_roomier = room_in(all, refuge, crumbs) > room_in(all, best, crumbs)
    if is_roomier and mice.any(mouse => mouse.home == refuge) { best = refuge }
  }

  best
}
