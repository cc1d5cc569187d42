// How a mouse finds its way. This module is only ever given the mouse's chart, and not the house,
// so a route may well lead to a door that has been blocked since.
import ./chart { Chart }
import ./grid { Side, Tile, beside, tiles_apart }

part proofs/routes

pub type Goal = any_refuge | tile(Tile)

// A way starts where the mouse is, and goes a step at a time over tiles that it remembers as open.
pub spec fn is_known_way(chart: Chart, way: [Tile]) -> Bool {
  way.size >= 1 and way[0] == chart.here and every i in 1..way.size {
    tiles_apart(way[i - 1], way[i]) == 1 and chart.belief(way[i]) is some(:floor | :refuge)
  }
}

pub spec fn leads_to(chart: Chart, way: [Tile], goal: Goal) -> Bool {
  is_known_way(chart, way) and match goal {
    :any_refuge => chart.belief(way[way.size - 1]) == :refuge
    :tile(tile) => way[way.size - 1] == tile
  }
}

// How the search first came to a tile, and how many steps that took.
data Visit { from: Tile, steps: Size }
type Visits = Map<Tile, Visit>

// The shortest known way to the goal, or none if the mouse knows of no way at all. The search
// spreads outward from the mouse, one ring of tiles at a time.
pub fn shortest(chart: Chart, goal: Goal) -> List<Tile>? {
  claim if result is some(route) { leads_to(chart, route, goal) }
  claim every way: List<Tile> {
    if leads_to(chart, way, goal) { result is some(route) and route.size <= way.size }
  }

  // Most lost mice know of no refuge at all, and they ask again on each new tile.
  if goal == :any_refuge and chart.stitches.all((_, stitch) => stitch.ground != :refuge) {
    return none
  }

  var visits = Visits(), ring: List<Tile> = [chart.here], steps: Size = 0
  visits[chart.here] = Visit { from: chart.here, steps: 0 }
  while not ring.is_empty() {
    invariant can_be_traced(chart, visits) and is_outer_ring(visits, ring, steps)
    invariant is_searched_within(chart, goal, visits, steps)

    if ring.first_where(tile => is_goal(chart, goal, tile)) is some(end) {
      proof no_way_is_shorter(chart, goal, visits, steps)
      return trace_back(chart, visits, end)
    }

    ring = spread(chart, edit visits, ring, steps)
    steps += 1
  }

  proof there_is_no_way(chart, goal, visits, steps)
  none
}

fn is_goal(chart: Chart, goal: Goal, tile: Tile) -> Bool {
  match goal {
    :any_refuge => chart.belief(tile) == :refuge
    :tile(wanted) => tile == wanted
  }
}

fn is_open(chart: Chart, tile: Tile) -> Bool { chart.belief(tile) is some(:floor | :refuge) }

// Visits the open tiles beside this ring, and returns those that are new.
fn spread(chart: Chart, edit visits: Visits, ring: [Tile], steps: Size) -> List<Tile> {
  proved require can_be_traced(chart, visits) and is_outer_ring(visits, ring, steps)
  claim can_be_traced(chart, visits) and is_grown_by(old visits, visits, result, steps + 1)
  claim every tile in ring { is_surrounded(chart, visits, tile) }

  var next_ring = List<Tile>()
  for done, tile in ring {
    for turn, side in Side.all {
      invariant can_be_traced(chart, visits)
      invariant is_grown_by(old visits, visits, next_ring, steps + 1)
      invariant every i in 0..done { is_surrounded(chart, visits, ring[i]) }
      invariant every i in 0..turn { is_visited_if_open(chart, visits, beside(tile, Side.all[i])) }

      next = beside(tile, side)
      if is_open(chart, next) and not visits.has(next) {
        visits[next] = Visit { from: tile, steps: steps + 1 }
        next_ring.push(next)
      }
    }
  }

  next_ring
}

fn trace_back(chart: Chart, visits: Visits, end: Tile) -> List<Tile> {
  proved require can_be_traced(chart, visits) and visits.has(end)
  claim is_known_way(chart, result)
  claim result.size == visits[end].steps + 1 and result[result.size - 1] == end

  var route = List.filled(visits[end].steps + 1, end)
  for at in reverse 1..route.size {
    invariant visits.has(route[at - 1]) and visits[route[at - 1]].steps == at - 1
    invariant every i in at..route.size {
      tiles_apart(route[i - 1], route[i]) == 1 and is_open(chart, route[i])
    }

    route[at - 1] = visits[route[at]].from
  }

  route
}
