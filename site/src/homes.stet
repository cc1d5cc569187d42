// Going home, resting there, setting out again, and moving house.
import ./exploring
import ./fear
import ./foraging
import ./house { House }
import ./mouse { Mouse, is_calm_step }
import ./outposts

const racing_speed: F32 = 11
const settling_speed: F32 = 5

// It knows no way home if the way is blocked, or if it has found its bed gone.
fn find_way_home(edit mouse: Mouse) -> Bool {
  mouse.body.chart.belief(mouse.bed) == :refuge and mouse.body.head_for(:tile(mouse.bed))
}

// A mouse that knows no way home takes fright.
pub fn head_home(edit mouse: Mouse) {
  claim identical(mouse.body.chart, old mouse.body.chart)
  claim mouse.mood is :racing_home | :fleeing | :lost and fear.heeds_its_map(mouse)

  if find_way_home(edit mouse) { mouse.mood = :racing_home } else { fear.flee(edit mouse) }
}

pub fn race_home(edit mouse: Mouse, house: House, seconds: F32) {
  proved require mouse.mood == :racing_home
  claim is_calm_step(old mouse, mouse, house)

  progress = mouse.body.run(house, racing_speed * seconds)
  if house.refuge_at(mouse.body.tile()) is some(refuge) and feels_like_home(mouse, house, refuge) {
    come_home(edit mouse, refuge)
  } else if progress == :surprised {
    head_home(edit mouse)
  } else if progress == :arrived {
    // Its bed was here, but its home has been taken away.
    fear.startle(edit mouse, 0.6)
  }
}

// One box is very like another, so one that stands over its bed will do.
pub fn feels_like_home(mouse: Mouse, house: House, refuge: Size) -> Bool {
  refuge == mouse.home or (house.is_box(refuge) and house.pieces[refuge].covers(mouse.bed))
}

// Each safe return makes it a little braver, though the first few count for the most.
pub fn come_home(edit mouse: Mouse, refuge: Size) {
  mouse.outings += 1
  mouse.confidence += (1.15 + mouse.boldness * 7) / (1 + F32(mouse.outings) * 0.25)
  (mouse.mood, mouse.shelter, mouse.is_hungry) = (:resting, refuge, true)
  if refuge != mouse.home { replace_lost_home(edit mouse) }

  // A long outing calls for a long rest, unless there are more crumbs to fetch.
  tiredness = if mouse.larder is none {
    mouse.luck.between(2, 9) + mouse.confidence * 0.4
  } else {
    0
  }

  mouse.wait = max(tiredness, 1.5)
}

// It has fled to a refuge, or has stumbled on one, and that may not be its own. A refuge that
// stands over its bed shows it that its home has gone, just as bare floor does.
pub fn take_shelter(edit mouse: Mouse, house: House, refuge: Size) {
  claim mouse.mood == :resting and mouse.shelter == refuge and not mouse.is_turned_out
  claim mouse.seconds_seeking.is_empty()
  claim mouse.home == refuge or (mouse.home == old mouse.home and not (old mouse).has_lost_home())
  claim identical(mouse.body, old mouse.body) and identical(mouse.hue, old mouse.hue)

  is_homeless = mouse.has_lost_home() or house.pieces[refuge].covers(mouse.bed)
  (mouse.mood, mouse.shelter, mouse.is_turned_out) = (:resting, refuge, false)
  mouse.wait = mouse.luck.between(4, 14)
  mouse.seconds_seeking.clear()

  // If this is its own box, put back, it carries on in the season that it was in.
  if is_homeless and refuge != mouse.home { replace_lost_home(edit mouse) }
}

pub fn rest(edit mouse: Mouse, house: House, seconds: F32) {
  proved require mouse.mood == :resting
  claim is_calm_step(old mouse, mouse, house)

  if not mouse.is_hidden {
    creep_inside(edit mouse, house, seconds)
  } else if mouse.wait <= 0 {
    mouse.is_hidden = false
    mouse.body.feel_around(house)
    outposts.remember_shelter(edit mouse, house)
    if mouse.shelter == mouse.home { set_out(edit mouse, house) } else { leave_shelter(edit mouse) }
  }
}

fn creep_inside(edit mouse: Mouse, house: House, seconds: F32) {
  way_in = house.pieces[mouse.shelter].center() - mouse.body.at
  mouse.body.turn_toward(way_in, seconds * 12)
  mouse.body.shift(
    house,
    way_in.normalize_or_zero() * min(settling_speed * seconds, way_in.length()),
  )
  mouse.is_hidden = way_in.length() < 0.4
}

fn set_out(edit mouse: Mouse, house: House) {
  mouse.bed = mouse.body.tile()
  if foraging.go_back_for_more(edit mouse) or outposts.set_out_for_outpost(edit mouse, house) {
    return
  }

  exploring.begin_loop(edit mouse, mouse.home)
}

// If it knows no way back from a strange refuge, it stays there for good.
fn leave_shelter(edit mouse: Mouse) {
  if find_way_home(edit mouse) { mouse.mood = :racing_home } else { stay_for_good(edit mouse) }
}

// It has woken in a strange refuge, and moves in. For all that it knows, the old home is still
// there, so that stays among its haunts, and is usually its next outpost.
pub fn stay_for_good(edit mouse: Mouse) {
  move_into_shelter(edit mouse)
  mouse.is_hidden = true
}

// It has just come into a refuge, and moves in because its home has gone. The old home is dropped
// from its haunts, or it would become an outpost that isn't there.
fn replace_lost_home(edit mouse: Mouse) {
  old_home = mouse.home
  mouse.haunts.retain(haunt => haunt.refuge != old_home)
  move_into_shelter(edit mouse)
}

// It keeps its chart and its color, so its old thread leads back to where it came from.
fn move_into_shelter(edit mouse: Mouse) { (mouse.home, mouse.seconds_in_home) = (mouse.shelter, 0) }
