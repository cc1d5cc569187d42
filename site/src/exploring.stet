// What a mouse does between leaving home and deciding to go back.
import ./grid
import ./homes
import ./house { House }
import ./mouse { Mouse }

const creeping_speed: F32 = 2.6
const trotting_speed: F32 = 4.5

pub fn explore(edit mouse: Mouse, house: House, seconds: F32) {
  speed = if mouse.outing.leg == :homeward {
    trotting_speed
  } else {
    creeping_speed + mouse.boldness * 2
  }

  encounter =
    mouse.outing.advance(edit mouse.body, house, grid.center_of(mouse.bed), speed * seconds)
  refuge = house.refuge_at(mouse.body.tile())
  is_returning = mouse.outing.leg != :outward
  if refuge is some(home) and is_returning and homes.feels_like_home(mouse, house, home) {
    homes.come_home(edit mouse, home)
  } else if refuge is some(strange) and strange != mouse.home and encounter == :new_tile {
    homes.take_shelter(edit mouse, house, strange)
  } else if encounter == :surprise {
    stop_short(edit mouse)
  } else if mouse.outing.nerve <= 0 {
    sniff(edit mouse)
  }
}

// It has come upon something new, which is enough for one outing.
pub fn stop_short(edit mouse: Mouse) {
  mouse.outing.lose_nerve()
  sniff(edit mouse)
}

fn sniff(edit mouse: Mouse) {
  (mouse.mood, mouse.wait) = (:sniffing, mouse.luck.between(0.4, 1.3))
}

// A mouse in the open loops back over new ground. One that has crept along a wall, has met
// something strange or has used up all of its nerve races back the way that it knows.
pub fn finish_sniffing(edit mouse: Mouse) {
  if mouse.outing.leg == :outward and not mouse.outing.is_by_wall() {
    mouse.outing.turn_back((grid.center_of(mouse.bed) - mouse.body.at).length())
    mouse.mood = :exploring
  } else {
    homes.head_home(edit mouse)
  }
}
