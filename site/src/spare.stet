// The GPU rounds where thread is piled deep, so unpicking can leave a trace. To be rid of those,
// the page sews everything afresh on a spare cloth, a few mice at a time, and then shows that.
import ./strands { Strand }

// These are in seconds of play. A trace on the spare itself lasts until the next one is ready.
const seconds_between: F64 = 40
const seconds_to_sew: F64 = 20

// The mice whose numbers are below `mouse_count` have their thread on it. `drawn` is all that the
// page has been given for it, and `undrawn` is what those mice have sewn and unpicked since.
pub data Spare {
  starts_at: F64,
  mouse_count: Size = 0,
  undrawn: List<Strand> = [],
  drawn: ProofOnly<List<Strand>> = proof_only([]),
}

pub fn Spare.blank(time: F64) -> Spare { Spare { starts_at: time + seconds_between } }

// How many mice should be on it by now.
pub fn Spare.mice_due(self, time: F64, all_mice: Size) -> Size {
  require @mouse_count <= all_mice
  claim @mouse_count <= result <= all_mice

  share = (time - @starts_at) / seconds_to_sew
  (share * F64(all_mice)).to_int_clamped(@mouse_count, all_mice)
}
