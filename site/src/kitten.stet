// The kitten. She never catches anyone, and soon dozes off wherever she has landed.
import shading { Vec2, vec2 }

// `progress` goes from 0.0 to 1.0 over a leap.
pub type Kitten {
  pub readonly at: Vec2 = vec2(88, 57),
  pub readonly heading: F32 = 2.2,
  pub readonly progress: F32 = 1,
  pub readonly seconds_since_landing: F32 = 99,
  from: Vec2 = vec2(88, 57),
  to: Vec2 = vec2(88, 57),
}

// How far off, in tiles, the thump of her landing frightens a mouse.
pub const thump_reach: F32 = 16

pub fn Kitten.new() -> Kitten { Kitten {} }

pub fn Kitten.is_leaping(self) -> Bool { @progress < 1 }

// It's 0.0 while she's wide awake, and 1.0 once she's curled up.
pub fn Kitten.drowsiness(self) -> F32 {
  if @is_leaping() { 0 } else { shading.smoothstep(5, 8, @seconds_since_landing) }
}

// How far off the mere smell of her frightens a mouse.
pub fn Kitten.reach(self) -> F32 {
  if @is_leaping() { 0 } else { shading.mix(8, 3.5, @drowsiness()) }
}

// She can't change her mind in the air.
pub fn Kitten.pounce(edit self, target: Vec2) {
  if @is_leaping() { return }
  (@from, @to) = (@at, target)
  way = @to - @from
  (@heading, @progress) = (way.y.atan2(way.x), 0)
}

// Returns true at the moment when she lands.
pub fn Kitten.step(edit self, seconds: F32) -> Bool {
  @seconds_since_landing += seconds
  if not @is_leaping() { return false }

  leap_seconds = 0.35 + (@to - @from).length() * 0.004
  @progress = min(@progress + seconds / leap_seconds, 1)
  @at = @from.mix(@to, @progress)
  if @is_leaping() { return false }
  @seconds_since_landing = 0
  true
}
