import shading { Vec2 }
import ./chart { Chart }
import ./floor_plan
import ./furniture { Kind, Piece }
import ./grid { Side, Tile }
import ./house { House }
import ./mouse { Mood, Mouse }

pub fn house_with(pieces: [(Kind, Int, Int)]) -> House {
  House(pieces.map(((kind, left, top)) => Piece { kind, left, top }))
}

// Whether the plan has this tile in a room or a doorway.
pub fn is_indoors(tile: Tile) -> Bool {
  floor_plan.rooms.any(room => room.has(tile)) or floor_plan.doorways.any(door => door.has(tile))
}

// The chart of a mouse that has just arrived, and has felt where it is.
pub fn chart_at(house: House, column: Int, row: Int) -> Chart {
  here = grid.tile_at(column, row)
  var chart = Chart(here, middle_of(here))
  chart.feel_around(house)
  chart
}

// Takes some steps toward each side in turn, as far as the house allows.
pub fn walk(edit chart: Chart, house: House, legs: [(Side, Int)]) {
  for (side, steps) in legs {
    for _ in 0..steps {
      if chart.step(house, side, middle_of(grid.beside(chart.here, side))) {
        chart.feel_around(house)
      }
    }
  }
}

fn middle_of(tile: Tile) -> grid.Spot { grid.spot_at(grid.center_of(tile)) }

// A mouse from the first refuge, which has been put down here and knows nothing of the place.
pub fn mouse_at(house: House, at: Vec2, mood: Mood) -> Mouse {
  var mouse = Mouse(house, 0, 1)
  mouse.body.displace(at)
  (mouse.mood, mouse.is_hidden, mouse.wait) = (mood, false, 99)
  mouse
}

// Leads a mouse in a straight line, and leaves it sniffing there.
pub fn stroll(edit mouse: Mouse, house: House, heading: F32, tiles: Int) {
  (mouse.mood, mouse.is_hidden, mouse.body.heading) = (:sniffing, false, heading)
  for _ in 0..tiles * 4 { _ = mouse.body.walk(house, 0.25) }
}

// Leaves a mouse to itself until it's in this mood, which mustn't take over two minutes.
pub fn live_until(edit mouse: Mouse, house: House, mood: Mood) {
  for _ in 0..120 * 30 {
    mouse.step(house, 1.0 / 30.0)
    if mouse.mood == mood { return }
  }

  expect mouse.mood == mood
}
