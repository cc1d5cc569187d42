// What a mouse does between setting out on a loop and deciding to go back.
import shading { Vec2 }
import ./grid
import ./homes
import ./house { House }
import ./mouse { Mouse, is_calm_step }
import ./nests
import ./outing { Outing }
import ./outposts { Haunt }

const creeping_speed: F32 = 2.6
const trotting_speed: F32 = 4.5

// It sets out along one of this refuge's runs, with all its nerve. The refuge is its home or its
// outpost.
pub fn begin_loop(edit mouse: Mouse, refuge: Size) {
  mouse.outing = Outing(mouse.confidence, edit mouse.luck, is_from_outpost: refuge != mouse.home)
  mouse.body.heading = nests.bearing(refuge, edit mouse.luck) + mouse.outing.lean()
  mouse.mood = :exploring
}

pub fn explore(edit mouse: Mouse, house: House, seconds: F32) {
  proved require mouse.mood == :exploring
  claim is_calm_step(old mouse, mouse, house)

  speed = if mouse.outing.leg == :inward {
    trotting_speed
  } else {
    creeping_speed + mouse.boldness * 2
  }

  base = base_of(mouse)
  encounter = mouse.outing.advance(edit mouse.body, house, base, speed * seconds)
  refuge = house.refuge_at(mouse.body.tile())
  is_returning = mouse.outing.leg != :outward
  if refuge is some(home) and is_returning and homes.feels_like_home(mouse, house, home) {
    homes.come_home(edit mouse, home)
  } else if refuge is not none and refuge == outpost_in_use(mouse)?.refuge {
    // It isn't here to rest, and what it finds inside is no cause to stop.
    if is_returning {
      homes.head_home(edit mouse)
    } else if mouse.outing.nerve <= 0 {
      sniff(edit mouse)
    }
  } else if refuge is some(strange) and strange != mouse.home and encounter == :new_tile {
    homes.take_shelter(edit mouse, house, strange)
  } else if encounter == :surprise {
    stop_short(edit mouse)
  } else if mouse.outing.nerve <= 0 {
    sniff(edit mouse)
  }
}

fn outpost_in_use(mouse: Mouse) -> Haunt? {
  if mouse.outing.is_from_outpost { mouse.outpost() } else { none }
}

// Where it thinks that this loop began.
fn base_of(mouse: Mouse) -> Vec2 { grid.center_of(outpost_in_use(mouse)?.bed else mouse.bed) }

// It has come upon something new, which is enough for one outing.
pub fn stop_short(edit mouse: Mouse) {
  mouse.outing.lose_nerve()
  sniff(edit mouse)
}

fn sniff(edit mouse: Mouse) {
  (mouse.mood, mouse.wait) = (:sniffing, mouse.luck.between(0.4, 1.3))
}

// A mouse in the open loops back over new ground. One that has crept along a wall, has met
// something strange or has used up all of its nerve races back the way that it knows.
pub fn finish_sniffing(edit mouse: Mouse) {
  if mouse.outing.leg == :outward and not mouse.outing.is_by_wall() {
    mouse.outing.turn_back((base_of(mouse) - mouse.body.at).length())
    mouse.mood = :exploring
  } else {
    homes.head_home(edit mouse)
  }
}
