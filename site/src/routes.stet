// How a mouse finds its way. This module is only ever given the mouse's chart, and not the house,
// so a route may well lead to a door that has been blocked since.
import ./chart { Chart, has_same_openings }
import ./grid { Side, Tile, beside, tiles_apart }

part proofs/routes

pub type Goal = any_refuge | tile(Tile)

// A way starts where the mouse is, and goes a step at a time over tiles that it remembers as open.
pub spec fn is_known_way(chart: Chart, way: [Tile]) -> Bool {
  way.size >= 1 and way[0] == chart.here and every i in 1..way.size {
    tiles_apart(way[i - 1], way[i]) == 1 and chart.belief(way[i]) is some(:floor | :refuge)
  }
}

pub spec fn leads_to(chart: Chart, way: [Tile], goal: Goal) -> Bool {
  is_known_way(chart, way) and match goal {
    :any_refuge => chart.belief(way[way.size - 1]) == :refuge
    :tile(tile) => way[way.size - 1] == tile
  }
}

// Any list of tiles, however long.
pub spec data Way { tiles: List<Tile> }

pub spec fn is_shortest(chart: Chart, route: [Tile], goal: Goal) -> Bool {
  leads_to(chart, route, goal) and every way: Way {
    if leads_to(chart, way.tiles, goal) { route.size <= way.tiles.size }
  }
}

pub spec fn is_cut_off(chart: Chart, goal: Goal) -> Bool {
  every way: Way { not leads_to(chart, way.tiles, goal) }
}

// The mouse has taken one step at most, over a tile that it knew, and its openings are the same.
pub spec fn is_uneventful(before: Chart, after: Chart) -> Bool {
  has_same_openings(before, after)
    and (after.here == before.here or is_known_way(before, [before.here, after.here]))
}

// A mouse that's cut off stays so, until it finds something new.
pub proof fn stays_cut_off(before: Chart, after: Chart, goal: Goal) {
  require is_uneventful(before, after) and is_cut_off(before, goal)
  claim is_cut_off(after, goal)

  prove every way: Way { not leads_to(after, way.tiles, goal) } by {
    if leads_to(after, way.tiles, goal) { was_known_before(before, after, way, goal) }
  }
}

// What's left of a shortest way is a shortest way too.
pub proof fn stays_shortest(before: Chart, after: Chart, route: [Tile], taken: Int, goal: Goal) {
  require is_uneventful(before, after) and is_shortest(before, route, goal)
  require taken == tiles_apart(before.here, after.here) and 0 <= taken < route.size
  require route[taken] == after.here
  claim is_shortest(after, route[taken..], goal)

  prove every way: Way {
    if leads_to(after, way.tiles, goal) { route.size - taken <= way.tiles.size }
  } by {
    if leads_to(after, way.tiles, goal) { was_known_before(before, after, way, goal) }
  }
}

// How the search first came to a tile, and how many steps that took.
data Visit { from: Tile, steps: Size }
type Visits = Map<Tile, Visit>

// The shortest known way to the goal, or none if the mouse knows of no way at all. The search
// spreads outward from the mouse, one ring of tiles at a time.
pub fn shortest(chart: Chart, goal: Goal) -> List<Tile>? {
  claim if result is some(route) {
    is_shortest(chart, route, goal)
  } else {
    is_cut_off(chart, goal)
  }

  // Most lost mice know of no refuge at all, and they ask again on each new tile.
  if goal == :any_refuge and chart.stitches.all((_, stitch) => stitch.ground != :refuge) {
    return none
  }

  var visits = Visits(), ring: List<Tile> = [chart.here], steps: Size = 0
  visits[chart.here] = Visit { from: chart.here, steps: 0 }
  while not ring.is_empty() {
    invariant can_be_traced(chart, visits) and is_outer_ring(visits, ring, steps)
    invariant is_searched_within(chart, goal, visits, steps)

    if ring.first_where(tile => is_goal(chart, goal, tile)) is some(end) {
      proof no_way_is_shorter(chart, goal, visits, steps)
      return trace_back(chart, visits, end)
    }

    ring = spread(chart, edit visits, ring, steps)
    steps += 1
  }

  proof there_is_no_way(chart, goal, visits, steps)
  none
}

fn is_goal(chart: Chart, goal: Goal, tile: Tile) -> Bool {
  match goal {
    :any_refuge => chart.belief(tile) == :refuge
    :tile(wanted) => tile == wanted
  }
}

fn is_open(chart: Chart, tile: Tile) -> Bool { chart.belief(tile) is some(:floor | :refuge) }

// Visits the open tiles beside this ring, and returns those that are new.
fn spread(chart: Chart, edit visits: Visits, ring: [Tile], steps: Size) -> List<Tile> {
  proved require can_be_traced(chart, visits) and is_outer_ring(visits, ring, steps)
  claim can_be_traced(chart, visits) and is_grown_by(old visits, visits, result, steps + 1)
  claim every tile in ring { is_surrounded(chart, visits, tile) }

  var next_ring = List<Tile>()
  for done, tile in ring {
    for turn, side in Side.all {
      invariant can_be_traced(chart, visits)
      invariant is_grown_by(old visits, visits, next_ring, steps + 1)
      invariant every i in 0..done { is_surrounded(chart, visits, ring[i]) }
      invariant every i in 0..turn { is_visited_if_open(chart, visits, beside(tile, Side.all[i])) }

      next = beside(tile, side)
      if is_open(chart, next) and not visits.has(next) {
        visits[next] = Visit { from: tile, steps: steps + 1 }
        next_ring.push(next)
      }
    }
  }

  next_ring
}

fn trace_back(chart: Chart, visits: Visits, end: Tile) -> List<Tile> {
  proved require can_be_traced(chart, visits) and visits.has(end)
  claim is_known_way(chart, result)
  claim result.size == visits[end].steps + 1 and result[result.size - 1] == end

  var route = List.filled(visits[end].steps + 1, end)
  for at in reverse 1..route.size {
    invariant visits.has(route[at - 1]) and visits[route[at - 1]].steps == at - 1
    invariant every i in at..route.size {
      tiles_apart(route[i - 1], route[i]) == 1 and is_open(chart, route[i])
    }

    route[at - 1] = visits[route[at]].from
  }

  route
}
