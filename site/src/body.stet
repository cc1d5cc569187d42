// A mouse's body moves smoothly, while its chart goes from tile to tile. This keeps them together.
import math { pi, tau }
import shading { Vec2, clamp, direction, modulo, vec2 }
import ./chart { Chart, Needlework, is_newborn, is_one_stride, is_right_all_around }
import ./grid { Side, Tile }
import ./house { House }
import ./routes { Goal, is_cut_off, is_shortest, is_uneventful }

// `heading` is an angle. `route` is the way that it last chose, and `route[next]` the tile to come.
pub type Body {
  pub readonly chart: Chart,
  pub readonly at: Vec2,
  pub heading: F32 = 0,
  pub readonly route: List<Tile> = [],
  pub readonly next: Size = 0,
}

// What came of a move, from the dullest to the most remarkable.
pub type Encounter = nothing | familiar_tile | new_tile | surprise

pub type Progress = underway | arrived | surprised

pub fn Body.new(house: House, at: Vec2) -> Body {
  claim is_newborn(result.chart, house)

  var chart = Chart(grid.tile_under(at), grid.spot_at(at))
  chart.feel_around(house)
  Body { chart, at }
}

pub fn Body.tile(self) -> Tile { @chart.here }

// The angle to turn through to face this way, from -pi to pi.
pub fn Body.angle_to(self, way: Vec2) -> F32 {
  modulo(way.y.atan2(way.x) - @heading + pi, tau) - pi
}

pub fn Body.turn_toward(edit self, way: Vec2, most: F32) {
  @heading += clamp(@angle_to(way), -most, most)
}

pub fn Body.walk(edit self, house: House, distance: F32) -> Encounter {
  @shift(house, direction(@heading) * distance)
}

// Moves by less than a tile, and slides along anything that's in the way.
pub fn Body.shift(edit self, house: House, offset: Vec2) -> ignorable Encounter {
  claim is_one_stride(old @chart, @chart, house)

  goal = @at + offset
  var encounter = Encounter.nothing
  from_center = goal - grid.center_of(@tile())
  if from_center.x.abs() > 0.5 {
    encounter = @cross(house, if from_center.x > 0 { :east } else { :west }, goal)
  }

  spec corner = @tile()
  if from_center.y.abs() > 0.5 {
    second = @cross(house, if from_center.y > 0 { :south } else { :north }, goal)
    if Int(second) > Int(encounter) { encounter = second }
  }

  // Naming the corner makes the proof several times quicker.
  prove corner == grid.tile_at(grid.column_of(@tile()), grid.row_of(old @tile()))
  @at = grid.nearest_in(@tile(), goal, 0)
  encounter
}

fn Body.cross(edit self, house: House, side: Side, toward: Vec2) -> Encounter {
  claim @tile() == old @tile() or @tile() == grid.beside(old @tile(), side)
  claim is_one_stride(old @chart, @chart, house)
  claim if is_right_all_around(old @chart, house) { is_right_all_around(@chart, house) }
  claim if result is :nothing | :familiar_tile { is_uneventful(old @chart, @chart) }
  claim if result is :nothing | :familiar_tile and is_cut_off(old @chart, :any_refuge) {
    is_cut_off(@chart, :any_refuge)
  } by {
    routes.stays_cut_off(old @chart, @chart, :any_refuge)
  }

  next = grid.beside(@tile(), side)
  (is_new, is_changed) = (not @chart.knows(next), @chart.is_wrong_about(house, next))
  if not @chart.step(house, side, grid.spot_at(toward)) {
    return if is_changed { :surprise } else { :nothing }
  }

  if @chart.feel_around(house) or is_changed { return :surprise }
  if is_new { :new_tile } else { :familiar_tile }
}

// Chooses the shortest known way to a goal. Returns false if there's none.
pub fn Body.head_for(edit self, goal: Goal) -> Bool {
  claim identical(@chart, old @chart)
  claim if result { @is_bound_for(goal) and @next == 1 } else { is_cut_off(@chart, goal) }

  @route = routes.shortest(@chart, goal) else []
  @next = 1
  not @route.is_empty()
}

// The mouse stands on its route, just short of `route[next]`, and the route has no gaps.
pub spec fn Body.is_on_its_way(self) -> Bool {
  1 <= @next <= @route.size
    and @route[@next - 1] == @tile()
    and every i in @next..@route.size { grid.tiles_apart(@route[i - 1], @route[i]) == 1 }
}

// What's left of the route is a shortest known way to the goal.
pub spec fn Body.is_bound_for(self, goal: Goal) -> Bool {
  @is_on_its_way() and is_shortest(@chart, @route[@next - 1..], goal)
}

// Runs a little way along the route. It never leaves the route's tiles, but aims a few tiles ahead
// within them, so that a staircase of tiles is run as a straight line.
pub fn Body.run(edit self, house: House, distance: F32) -> Progress {
  claim is_one_stride(old @chart, @chart, house) and @route == old @route
  claim if (old self).is_on_its_way() { @is_on_its_way() and old @next <= @next <= old @next + 1 }
  claim if (old self).is_bound_for(:any_refuge) and result != :surprised {
    @is_bound_for(:any_refuge)
  }

  next = @route.get(@next) else return :arrived
  ahead = grid.center_of(@route[min(@next + 2, @route.size - 1)])
  way = grid.nearest_in(next, ahead.mix(@at, 0.5), 0.25) - @at
  @turn_toward(ahead - @at, distance * 1.5)
  goal = @at + way.normalize_or_zero() * min(distance, way.length())
  center = grid.center_of(@tile())
  is_past_edge = (goal - center).dot(grid.center_of(next) - center) > 0.5
  encounter = if is_past_edge {
    @cross(house, grid.side_toward(@tile(), next), goal)
  } else {
    :nothing
  }

  @at = grid.nearest_in(@tile(), goal, 0)
  if @tile() == next { @next += 1 }
  proof if (old self).is_bound_for(:any_refuge) and encounter != :surprise {
    routes.stays_shortest(
      old @chart,
      @chart,
      @route[old @next - 1..],
      @next - old @next,
      :any_refuge,
    )
  }

  if encounter == :surprise { :surprised } else { :underway }
}

// The way to the nearest obstacle that's within a whisker's length, which is one tile.
pub fn Body.nearest_obstacle(self, house: House) -> Vec2? {
  (column, row) = (grid.column_of(@tile()), grid.row_of(@tile()))
  var nearest = vec2(2, 0)
  for down in -1..=1 {
    for across in -1..=1 {
      tile = grid.tile_at(column + across, row + down)
      if not house.is_solid(tile) { continue }
      way = grid.nearest_in(tile, @at, 0.01) - @at
      if way.length_squared() < nearest.length_squared() { nearest = way }
    }
  }

  if nearest.length_squared() < 1 { nearest } else { none }
}

// Whether no wall stops a scent from this point. How far it carries is for the caller to say. A
// mouse that's pressed against a wall is on the edge of the wall's tile, so it smells from just
// inside its own.
pub fn Body.can_smell(self, house: House, source: Vec2) -> Bool {
  house.carries_scent(source, grid.nearest_in(@tile(), @at, 0.01))
}

// It's swept or carried to this point, and learns nothing on the way.
pub fn Body.displace(edit self, to: Vec2) {
  claim identical(@chart.stitches, old @chart.stitches)

  @chart.displace(grid.tile_under(to), grid.spot_at(to))
  (@at, @route) = (to, [])
}

pub fn Body.feel_around(edit self, house: House) { @chart.feel_around(house) }

pub fn Body.hand_over_needlework(edit self) -> List<Needlework> { @chart.take_needlework() }
