// What the passing of time does to the world: to its nests, its kitten and each of its mice.
part of world

// A step has to be short enough that no mouse runs a whole tile in it.
pub const longest_step: F32 = 1.0 / 15.0

pub fn World.step(edit self, seconds: F32) {
  require seconds <= longest_step
  claim identical(@house, old @house) and @mice.size == old @mice.size
  claim every i, mouse in @mice { @can_become((old @mice)[i], mouse, i) }

  @time += seconds
  if @luck.chance(seconds / seconds_between_table_crumbs) { @drop_table_crumbs() }
  for _, edit nest in @nests { nest.step(seconds, edit @luck) }
  colony.take_census(edit @nests, @mice)

  alarm = if @kitten.step(seconds) { Alarm.thump } else { :scent(@kitten.reach()) }
  for number in 0..@mice.size {
    // The mice before this one have had their turn, and the rest are untouched.
    invariant every i in 0..number { @can_become((old @mice)[i], @mice[i], i) }
    invariant every i in number..@mice.size { identical(@mice[i], (old @mice)[i]) }

    @step_mouse(number, alarm, seconds)
  }
}

pub fn World.run_for(edit self, seconds: Int) {
  for _ in 0..seconds * 15 { @step(longest_step) }
}

const seconds_between_table_crumbs: F32 = 20

// Now and then a few crumbs fall from a table by themselves.
fn World.drop_table_crumbs(edit self) {
  tables = @house.pieces.values().filter(piece => piece.kind is :tea_table | :dining_table)
  @scatter(tables[@luck.below(tables.size)].center(), 6, 9)
}

// What one step can make of the mouse with this number.
spec fn World.can_become(self, before: Mouse, after: Mouse, number: Size) -> Bool {
  (is_one_stride(before.body.chart, after.body.chart, @house)
      and fear.keeps_to_its_route(before, after)
      and fear.is_calmed_only_by_shelter(before, after, @house))
    or (@followed != number and is_succeeded_by(before, after, @nests, @house))
}

// The mouse was inside its home, and had outstayed that nest's season. A pup has taken its place.
spec fn is_succeeded_by(mouse: Mouse, pup: Mouse, all: Nests, house: House) -> Bool {
  mouse.is_hidden
    and mouse.shelter == mouse.home
    and all.get(mouse.home) is some(nest)
    and mouse.seconds_in_home > nest.season_age + 1
    and pup.outings == 0
    and is_newborn(pup.body.chart, house)
}

// What there is to notice of the kitten. Her thump is heard through walls, but they stop her scent.
type Alarm = thump | scent(reach: F32)

// The nearest mice to the kitten are the first to bolt.
fn World.step_mouse(edit self, number: Size, alarm: Alarm, seconds: F32) {
  require number < @mice.size
  claim identical(@house, old @house)
    and identical(@nests, old @nests)
    and @followed == old @followed
  claim identical(@mice, (old @mice).with_item_at(number, @mice[number]))
  claim @can_become(old @mice[number], @mice[number], number)

  if @mice[number].wakes_within(seconds) { @wake(number) }
  spec woken = @mice[number]
  edit mouse = @mice[number]
  distance = (mouse.body.at - @kitten.at).length()
  is_alarmed = match alarm {
    :thump => distance < thump_reach
    :scent(reach) => distance < reach and mouse.body.can_smell(@house, @kitten.at)
  }

  if is_alarmed { fear.startle(edit mouse, 0.1 + distance * 0.02) }

  // Saying this on each side of the step makes the proof twice as quick.
  prove fear.heeds_its_map(mouse)
  mouse.step(@house, seconds)
  foraging.forage(edit mouse, number, @house, edit @crumbs)
  mouse.hand_over(edit @cloths.undrawn_of(number))

  prove fear.heeds_its_map(mouse)

  // Either it's the same mouse and has taken a stride, or it's a pup that has stayed where it is.
  prove is_one_stride(woken.body.chart, mouse.body.chart, @house)
  prove fear.keeps_to_its_route(woken, mouse)
  prove fear.is_calmed_only_by_shelter(woken, mouse, @house)

  // This is the pup's half.
  prove if woken.is_hidden and is_newborn(woken.body.chart, @house) {
    mouse.outings == woken.outings and is_newborn(mouse.body.chart, @house)
  }
}

fn World.wake(edit self, number: Size) {
  require number < @mice.size and @mice[number].is_hidden
  spec before = old @mice[number]
  claim identical(@house, old @house)
    and identical(@nests, old @nests)
    and @followed == old @followed
  claim identical(@mice, (old @mice).with_item_at(number, @mice[number]))
  claim (identical(@mice[number].body, before.body) and @mice[number].mood == before.mood)
    or (@followed != number
      and is_succeeded_by(before, @mice[number], @nests, @house)
      and @mice[number].is_hidden
      and @mice[number].mood == :resting)

  // A pup is only born where someone lives.
  claim @mice[number].home == before.shelter
    or (old @mice).any(mouse => mouse.home == @mice[number].home)

  edit mouse = @mice[number]
  if mouse.shelter != mouse.home {
    colony.consider_staying(edit mouse, @nests, @crumbs)
  } else if @followed != number and colony.decides_to_leave(edit mouse, @nests[mouse.home]) {
    edit undrawn = @cloths.undrawn_of(number)
    undrawn.append(strands.unpick_all(mouse.strands()))
    home = colony.birthplace(mouse.home, @nests, @mice, @crumbs, edit @luck)
    var pup = Mouse(@house, home, @luck.seed(), nest_hue: @nests[home].hue)
    pup.hand_over(edit undrawn)
    @mice[number] = pup
  }
}
