import ./floor_plan { kitchen_chair, teapot }
import ./grid { Spot }
import ./world { World, longest_step, set_season_length }

// What a strand leaves on a cloth: its two ends, its hue and whether it's a knot.
pub type Mark = (Spot, Spot, Text, Bool)

// Each stitch has to be drawn where its tile is, in the color of its mouse.
pub fn thread_of(mice: [Mouse]) -> Map<Mark, Int> {
  var thread = Map<Mark, Int>()
  for mouse in mice {
    hue = "{mouse.hue}"
    for tile, stitch in mouse.body.chart.stitches {
      expect (grid.point_of(stitch.to) - grid.center_of(tile)).max_abs_component() < 1
      expect (grid.point_of(stitch.from) - grid.center_of(tile)).max_abs_component() < 2
      thread.get_or_insert((stitch.from, stitch.to, hue, stitch.ground == :solid), 0) += 1
    }
  }

  thread
}

// Nothing may be unpicked that isn't there.
pub fn sew_on(edit cloth: Map<Mark, Int>, strands: [Strand]) {
  for strand in strands {
    mark = (grid.spot_at(strand.from), grid.spot_at(strand.to), "{strand.hue}", strand.is_knot)
    copies = (cloth.get(mark) else 0) + if strand.is_unpicked { -1 } else { 1 }
    expect copies >= 0
    if copies == 0 { cloth.swap_remove(mark) } else { cloth[mark] = copies }
  }
}

test "the strands that are drawn add up to one for each tile that each mouse knows" {
  var world = World(36, 2), drawn = Map<Mark, Int>(), whole = Map<Mark, Int>()
  set_season_length(edit world, teapot, 20)
  for round in 0..4 {
    world.run_for(15)
    world.push(kitchen_chair, 28, 10 + round * 6)
    sew_on(edit drawn, world.take_new_strands().changes)
  }

  sew_on(edit whole, world.take_all_strands())
  expect drawn == whole
  expect drawn.values().sum() == world.mice.sum(mouse => mouse.body.chart.stitches.size)
}

test "the thread is sewn afresh every minute, and no frame has to do much of that" {
  set_time_limit(5m)
  seconds = each(F32(1.0 / 60.0), longest_step)
  var world = World.at_nightfall(), busiest = 0, ready_at = List<Int>()
  _ = world.take_all_strands()
  while world.time < 50 + 125 {
    world.step(seconds)
    sewing = world.take_new_strands()
    busiest = max(busiest, sewing.for_spare.size)
    if sewing.is_spare_ready { ready_at.push((world.time - 50).to_int_clamped(0, 999)) }
  }

  expect ready_at == [60, 120]
  expect busiest < world.take_all_strands().size / 100
}
