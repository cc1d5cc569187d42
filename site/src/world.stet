// Everything that's in the house. Nothing here draws, so it all runs in plain tests.
import ./house { House }

pub type World { pub readonly house: House, pub readonly time: F64 = 0.0 }

pub fn World.new() -> World { World { house: House() } }

pub fn World.step(edit self, seconds: F32) { @time += seconds }
