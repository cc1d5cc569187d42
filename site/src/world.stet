// Everything that's in the house. Nothing here draws, so it all runs in plain tests.
import ./house { House }
import ./mouse { Mouse }
import ./nests

pub type World {
  pub readonly house: House,
  pub readonly mice: List<Mouse>,
  pub readonly time: F64 = 0.0,
}

pub fn World.new(mouse_count: Size, seed: u32) -> World {
  house = House()
  homes = nests.first_homes(mouse_count)
  mice = List.filled_by(mouse_count, k => Mouse(house, homes[k], seed +% u32.wrap(k)))
  World { house, mice }
}

// A step has to be short enough that no mouse runs a whole tile in it.
pub const longest_step: F32 = 1.0 / 15.0

pub fn World.step(edit self, seconds: F32) {
  require seconds <= longest_step

  @time += seconds
  for edit mouse in @mice { mouse.step(@house, seconds) }
}

pub fn World.run_for(edit self, seconds: Int) {
  for _ in 0..seconds * 15 { @step(longest_step) }
}
