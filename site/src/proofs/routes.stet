// Why the search in routes.stet finds the shortest way.
part of routes

// The mouse's own tile took no steps, and every other is one step on from an earlier visit.
spec fn can_be_traced(chart: Chart, visits: Visits) -> Bool {
  visits.has(chart.here) and visits[chart.here].steps == 0 and every tile, visit in visits {
    tile == chart.here
      or (is_open(chart, tile)
        and tiles_apart(visit.from, tile) == 1
        and visits.has(visit.from)
        and visits[visit.from].steps + 1 == visit.steps)
  }
}

// The ring has just the visits that took `steps`, and none took more.
spec fn is_outer_ring(visits: Visits, ring: [Tile], steps: Int) -> Bool {
  (every tile in ring { visits.has(tile) and visits[tile].steps == steps })
    and every tile, visit in visits { visit.steps < steps or ring.has(tile) }
}

// The earlier visits are untouched, and the others are the ring, which took `steps`.
spec fn is_grown_by(before: Visits, after: Visits, ring: [Tile], steps: Int) -> Bool {
  (every tile, visit in before { after.get(tile) == visit })
    and (every tile, _ in after { before.has(tile) or ring.has(tile) })
    and every tile in ring { after.has(tile) and after[tile].steps == steps }
}

spec fn is_visited_if_open(chart: Chart, visits: Visits, tile: Tile) -> Bool {
  not is_open(chart, tile) or visits.has(tile)
}

spec fn is_surrounded(chart: Chart, visits: Visits, tile: Tile) -> Bool {
  every side: Side { is_visited_if_open(chart, visits, beside(tile, side)) }
}

// Nothing inside the outer ring is the goal, and each open tile beside it was reached without
// delay.
spec fn is_searched_within(chart: Chart, goal: Goal, visits: Visits, steps: Int) -> Bool {
  every tile, visit in visits {
    if visit.steps < steps {
      not is_goal(chart, goal, tile) and every side: Side {
        if is_open(chart, beside(tile, side)) {
          visits.has(beside(tile, side)) and visits[beside(tile, side)].steps <= visit.steps + 1
        }
      }
    }
  }
}

proof fn neighbors_are_beside(a: Tile, b: Tile) {
  require tiles_apart(a, b) == 1
  claim b == beside(a, :east)
    or b == beside(a, :south)
    or b == beside(a, :west)
    or b == beside(a, :north)
}

// The search is at least as quick as any known way, until that way leaves the part that's searched.
proof fn keeps_pace(chart: Chart, goal: Goal, visits: Visits, steps: Int, way: [Tile], at: Int) {
  require can_be_traced(chart, visits) and is_searched_within(chart, goal, visits, steps)
  require is_known_way(chart, way) and 0 <= at < way.size
  require at <= steps or every _, visit in visits { visit.steps < steps }
  claim visits.has(way[at]) and visits[way[at]].steps <= at

  if at > 0 {
    keeps_pace(chart, goal, visits, steps, way, at - 1)
    neighbors_are_beside(way[at - 1], way[at])
  }
}

proof fn no_way_is_shorter(chart: Chart, goal: Goal, visits: Visits, steps: Int) {
  require can_be_traced(chart, visits) and is_searched_within(chart, goal, visits, steps)
  claim every way: Way {
    if leads_to(chart, way.tiles, goal) { way.tiles.size > steps }
  } by {
    if way.tiles.size <= steps {
      keeps_pace(chart, goal, visits, steps, way.tiles, way.tiles.size - 1)
    }
  }
}

proof fn there_is_no_way(chart: Chart, goal: Goal, visits: Visits, steps: Int) {
  require can_be_traced(chart, visits) and is_searched_within(chart, goal, visits, steps)
  require every _, visit in visits { visit.steps < steps }
  claim every way: Way { not leads_to(chart, way.tiles, goal) } by {
    if is_known_way(chart, way.tiles) {
      keeps_pace(chart, goal, visits, steps, way.tiles, way.tiles.size - 1)
    }
  }
}

// The same way, from where the mouse was before its last step.
spec fn from_before(before: Chart, after: Chart, way: Way) -> Way {
  if after.here == before.here { way } else { Way { tiles: [before.here] + way.tiles } }
}

proof fn was_known_before(before: Chart, after: Chart, way: Way, goal: Goal) {
  require is_uneventful(before, after) and leads_to(after, way.tiles, goal)
  claim leads_to(before, from_before(before, after, way).tiles, goal)
}
