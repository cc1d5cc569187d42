// One loop from home, or from an outpost. A mouse sets out, curls round when its nerve runs low,
// and comes back over new ground, which leaves a petal of thread.
import shading { Vec2, clamp, direction, noise, vec2 }
import ./body { Body, Encounter }
import ./grid { Tile }
import ./house { House }
import ./luck { Luck }

pub type Leg = outward | turning | inward

// `reach` is the nerve that it set out with, in tiles. `spin` is 1 for a clockwise loop and -1 for
// the other way. `grip` is how much farther it will cling to a wall, and `wall_side` is 1 if that's
// on its right, -1 if it's on its left, and 0 in the open. `lure` is a crumb that it can smell.
pub type Outing {
  pub readonly leg: Leg = :outward,
  pub readonly nerve: F32,
  pub readonly is_from_outpost: Bool,
  pub lure: Tile? = none,
  reach: F32,
  spin: F32,
  grip: F32,
  wall_gap: F32,
  wall_side: F32 = 0,
  wander: F32,
  is_on_known_ground: Bool = true,
}

pub fn Outing.new(reach: F32, edit luck: Luck, is_from_outpost: Bool = false) -> Outing {
  Outing {
    nerve: reach,
    is_from_outpost,
    reach,
    spin: if luck.chance(0.5) { 1 } else { -1 },
    grip: luck.between(0, 1.5) * reach,
    wall_gap: luck.between(0.25, 0.8),
    wander: luck.between(0, 500),
  }
}

// How far it starts off to one side, so that the whole petal lies along its bearing.
pub fn Outing.lean(self) -> F32 { @spin * -0.42 }

pub fn Outing.is_by_wall(self) -> Bool { @wall_side != 0 }

// Walks a little way. `base` is where the mouse thinks that the loop began, at home or at its
// outpost.
pub fn Outing.advance(
  edit self,
  edit body: Body,
  house: House,
  base: Vec2,
  distance: F32,
) -> Encounter {
  if @lure is some(lure) {
    body.turn_toward(grid.center_of(lure) - body.at, distance * 1.6)
  } else if not @follow_wall(edit body, house, distance) {
    @curl(edit body, base, distance)
  }

  encounter = body.walk(house, distance)
  if encounter is :familiar_tile | :new_tile { @is_on_known_ground = encounter == :familiar_tile }
  @nerve -= distance * @strain()
  encounter
}

// Strange ground takes the most nerve, a wall at its side is a comfort, and a crumb makes it
// forget itself.
fn Outing.strain(self) -> F32 {
  if @lure is not none { return 0.3 }
  if @leg != :outward { return 1 }
  if @is_by_wall() { 0.55 } else if @is_on_known_ground { 0.85 } else { 1 }
}

// The mouse has gone as far as it dares, and allows itself enough nerve to walk back.
pub fn Outing.turn_back(edit self, distance_back: F32) {
  (@leg, @grip) = (:turning, 0)
  (@reach, @nerve) = (max(distance_back, 2), distance_back * 2.3 + 3)
}

pub fn Outing.lose_nerve(edit self) { (@leg, @nerve, @lure) = (:inward, 0, none) }

fn Outing.curl(edit self, edit body: Body, base: Vec2, distance: F32) {
  @wander += distance * 0.22
  wobble = (noise(vec2(@wander, 0)) - 0.5) * 0.12
  angle_back = body.angle_to(base - body.at)
  if @leg == :turning and angle_back.abs() < 0.6 { @leg = :inward }

  curvature = match @leg {
    :outward => @spin * 0.55 / @reach
    :turning => @spin * 5.5 / @reach
    :inward => clamp(angle_back * 2.6 / max((base - body.at).length(), 1), -1.5, 1.5)
  }

  body.heading += (curvature + wobble) * distance
}

// Returns false if there's no wall to steer by.
fn Outing.follow_wall(edit self, edit body: Body, house: House, distance: F32) -> Bool {
  wall = body.nearest_obstacle(house) else {
    @wall_side = 0
    return false
  }

  (forward, toward) = (direction(body.heading), wall.normalize_or_zero())
  if not @is_by_wall() or @grip <= 0 {
    if forward.dot(toward) <= 0 { return false }
    if not @is_by_wall() {
      @wall_side = if forward.cross(toward) > 0 { 1 } else { -1 }
    }
  }

  along = toward.perpendicular() * -@wall_side
  pull = (wall.length() - @wall_gap) * 1.5
  body.turn_toward(along + toward * (if @grip > 0 { pull } else { -0.15 }), distance * 2.5)
  @grip -= distance
  @spin = -@wall_side
  true
}
