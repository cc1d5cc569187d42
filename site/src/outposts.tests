import ./grid { tile_at }
import ./helpers {
  half_a_minute_in, house_with, kitchen_box, lead_to, live_until, number_of, set_kitchen_box,
}
import ./luck { Luck }
import ./mouse { Mood }
import ./portrait { Portrait }
import ./world { longest_step }

const tick: F32 = 1.0 / 30.0

fn kitchen() -> House {
  house_with([(:teapot, 25, 24), (:box, 38, 30), (:drum, 12, 24), (:trunk, 5, 5)])
}

// These are its numbers, which aren't the plan's.
const teapot = number_of(kitchen(), :teapot)
const box = number_of(kitchen(), :box)
const drum = number_of(kitchen(), :drum)
const trunk = number_of(kitchen(), :trunk)

// Leads a mouse into a refuge, and lets it rest there and run home.
fn visit(edit mouse: Mouse, house: House, refuge: Size) {
  piece = house.pieces[refuge]
  lead_to(edit mouse, house, piece.left + 1, piece.top + 1)
  homes.take_shelter(edit mouse, house, refuge)
  live_until(edit mouse, house, :racing_home)
  live_until(edit mouse, house, :resting)
}

// A teapot mouse that knows one other refuge, the kitchen box.
fn visitor(house: House, seed: u32) -> Mouse {
  var mouse = Mouse(house, teapot, seed)
  visit(edit mouse, house, box)
  mouse
}

// Lets a mouse finish its rest, and says what it does then.
fn wake(edit mouse: Mouse, house: House) -> Mood {
  while mouse.mood == :resting { mouse.step(house, tick) }
  mouse.mood
}

// How many of 300 outings would start with this mood.
fn count_starts(mouse: Mouse, house: House, mood: Mood) -> Int {
  List.filled_by(300, seed => u32(seed) * 1000).count(seed => {
    var twin = Mouse { ..mouse, luck: Luck(seed) }
    wake(edit twin, house) == mood
  })
}

fn bound_for_box(house: House, seed: u32) -> Mouse {
  var mouse = visitor(house, seed)
  loop {
    var twin = Mouse { ..mouse, luck: Luck(mouse.luck.seed()) }
    if wake(edit twin, house) == :bound_for_outpost { return twin }
  }
}

test "about one outing in three starts from the outpost, and none does without one" {
  house = kitchen()
  expect 80 <= count_starts(visitor(house, 1), house, :bound_for_outpost) <= 120
  expect count_starts(Mouse(house, teapot, 1), house, :exploring) == 300
}

test "going back for crumbs comes first" {
  house = kitchen()
  mouse = Mouse { ..visitor(house, 1), larder: tile_at(27, 26) }
  expect count_starts(mouse, house, :fetching) == 300
}

test "a mouse runs to its outpost, loops from it with all its nerve, and is home in one outing" (
  seed: u32,
) {
  house = kitchen()
  var mouse = Mouse { ..bound_for_box(house, seed), confidence: 9 }
  (chart, outings) = (mouse.body.chart, mouse.outings)
  expect Portrait.of(mouse, house, false).doing == "Bound for its outpost, the cardboard box."

  // Its trail is a staircase, so no way could be shorter.
  var steps = 0
  while mouse.mood == :bound_for_outpost {
    tile = mouse.body.tile()
    mouse.step(house, tick)
    expect chart.knows(mouse.body.tile())
    if mouse.body.tile() != tile { steps += 1 }
  }

  expect steps == grid.tiles_apart(chart.here, mouse.body.tile())
  expect kitchen_box.covers(mouse.body.tile()) and mouse.outing.nerve == 9

  var farthest: F32 = 0
  while mouse.mood != :racing_home and mouse.mood != :resting {
    expect Portrait.of(mouse, house, false).doing
      == "Exploring from its outpost, the cardboard box."
    mouse.step(house, tick)
    farthest = max(farthest, (mouse.body.at - kitchen_box.center()).length())
  }

  if mouse.mood != :resting { live_until(edit mouse, house, :resting) }
  expect farthest > 6 and (mouse.shelter, mouse.outings) == (teapot, outings + 1)
}

test "the outpost is the last refuge but home that it rested in, even once it moves house" {
  house = kitchen()
  var mouse = visitor(house, 1)
  expect mouse.outpost()?.refuge == box
  visit(edit mouse, house, drum)
  expect mouse.outpost()?.refuge == drum

  _ = wake(edit mouse, house)
  lead_to(edit mouse, house, 39, 31)
  homes.take_shelter(edit mouse, house, box)
  homes.stay_for_good(edit mouse)
  _ = wake(edit mouse, house)
  expect (mouse.home, mouse.outpost()?.refuge) == (box, teapot)
}

test "a mouse that finds the way to its outpost blocked goes home, and then sets out from there" {
  var house = kitchen()
  var mouse = bound_for_box(house, 1)
  expect house.move(trunk, 28, 28)
  live_until(edit mouse, house, :resting)
  expect mouse.shelter == teapot and mouse.outpost()?.refuge == box
  expect count_starts(mouse, house, :exploring) == 300
}

type Loss = taken | moved

test "a mouse keeps to its route until it meets the bare floor, and then has no outpost" (
  seed: u32,
  loss: Loss,
) {
  var house = kitchen()
  var mouse = bound_for_box(house, seed)
  route = mouse.body.route
  match loss {
    :taken => _ = house.remove_box(box)
    :moved => house.move(box, 40, 10)
  }

  while mouse.mood == :bound_for_outpost {
    expect not kitchen_box.covers(mouse.body.tile())
    mouse.step(house, tick)
    expect route.has(mouse.body.tile())
  }

  expect mouse.mood == :frozen
  expect kitchen_box.tiles().any(tile => grid.tiles_apart(tile, mouse.body.tile()) == 1)
  live_until(edit mouse, house, :resting)
  expect mouse.shelter == teapot and count_starts(mouse, house, :exploring) == 300

  visit(edit mouse, house, drum)
  expect count_starts(mouse, house, :bound_for_outpost) > 0
}

test "a mouse takes fright at another box in its outpost's place, and rests in that" {
  var house = kitchen()
  var mouse = bound_for_box(house, 1)
  house.remove_box(box)
  new_box = house.add_box(38, 30)
  live_until(edit mouse, house, :frozen)
  expect kitchen_box.covers(mouse.body.tile()) and mouse.outpost() is none
  live_until(edit mouse, house, :racing_home)
  expect mouse.outpost()?.refuge == new_box
}

test "a mouse that never missed its outpost arrives without a fright once it's put back" (
  seed: u32,
) {
  var house = kitchen()
  var mouse = bound_for_box(house, seed)
  house.remove_box(box)
  while mouse.body.at.x < 34 { mouse.step(house, tick) }
  house.restore_box(box, kitchen_box)
  while mouse.mood == :bound_for_outpost { mouse.step(house, tick) }
  expect kitchen_box.covers(mouse.body.tile()) and mouse.is_exploring_from_outpost()
  while mouse.mood != :resting {
    mouse.step(house, tick)
    expect not mouse.is_frightened()
  }

  expect mouse.shelter == teapot and mouse.outpost()?.refuge == box
}

test "a mouse takes fright when it loops back to an outpost that has gone" {
  var house = kitchen()
  var mouse = Mouse { ..bound_for_box(house, 1), confidence: 7 }
  live_until(edit mouse, house, :sniffing)
  house.remove_box(box)
  live_until(edit mouse, house, :frozen)
  expect kitchen_box.area().grown_by(1).has(mouse.body.tile()) and mouse.outpost() is none
}

test "a mouse that wakes where its outpost used to stand doesn't set out for it" {
  var house = kitchen()
  var mouse = visitor(house, 1)
  house.remove_box(box)
  house.move(teapot, 38, 30)
  mouse.make_way(house, teapot)
  expect count_starts(mouse, house, :exploring) == 300
}

test "a visitor that's turned out of a box has no outpost, not even the one before" {
  var house = kitchen()
  var mouse = Mouse(house, teapot, 1)
  visit(edit mouse, house, drum)
  lead_to(edit mouse, house, 39, 31)
  homes.take_shelter(edit mouse, house, box)
  house.remove_box(box)
  mouse.turn_out(box)
  live_until(edit mouse, house, :resting)
  expect mouse.shelter == teapot and count_starts(mouse, house, :exploring) == 300
}

type Stage = at_home | running | in_the_box | out_from_it | done

// It goes by where each mouse is, and takes nothing from the mouse but its mood.
test "in five minutes, ten teapot mice have run to the kitchen box, looped out and gone home" {
  set_time_limit(5m)
  var world = half_a_minute_in(), stages = Map<u32, Stage>()
  _ = set_kitchen_box(edit world)
  for mouse in world.mice {
    if mouse.home == teapot { stages[mouse.tag] = :at_home }
  }

  for _ in 0..300 * 15 {
    world.step(longest_step)
    for mouse in world.mice {
      edit stage = stages.get(mouse.tag) else continue
      is_in_box = kitchen_box.covers(mouse.body.tile())
      stage = match (stage, mouse.mood) {
        (:done, _) => :done
        (:at_home, :bound_for_outpost) if mouse.home == teapot => :running
        (:running, :exploring) if is_in_box => :in_the_box
        (:in_the_box, :exploring) if not is_in_box => :out_from_it
        (:out_from_it, :resting) if mouse.shelter == teapot => :done
        (_, :resting) => :at_home
        else => stage
      }
    }
  }

  expect stages.count((_, stage) => stage == :done) >= 10
}
