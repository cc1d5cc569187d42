// The books of the two cloths that the page sews the thread on. The cloths themselves are on the
// GPU (draw/cloth.stet).
//
// The GPU rounds where thread is piled deep, so unpicking can leave a trace. To be rid of those,
// the page sews everything afresh on a spare cloth, a few mice at a time, and then shows that.
import ./mouse { Mouse }
import ./strands { Sewing, Strand, copies_drawn }

// These are in seconds of play. A trace on the spare itself lasts until the next one is ready.
const seconds_between: F64 = 40
const seconds_to_sew: F64 = 20

// `on_shown` and `on_spare` are all that the page has been given for each cloth, and `for_shown`
// and `for_both` are what it has yet to take. The mice whose numbers are below `mice_on_spare` have
// their thread on the spare.
pub type Cloths {
  pub readonly on_shown: ProofOnly<List<Strand>> = proof_only([]),
  pub readonly on_spare: ProofOnly<List<Strand>> = proof_only([]),
  pub readonly for_shown: List<Strand>,
  for_both: List<Strand> = [],
  mice_on_spare: Size = 0,
  spare_starts_at: F64 = seconds_between,
}

pub fn Cloths.new(take undrawn: List<Strand>) -> Cloths { Cloths { for_shown: undrawn } }

// With what's waiting, the cloth that's shown comes to exactly the threads of these mice.
pub spec fn Cloths.is_shown_true_to(self, mice: [Mouse]) -> Bool {
  every piece: Strand {
    copies_drawn(@on_shown, piece)
        + copies_drawn(@for_shown, piece)
        + copies_drawn(@for_both, piece)
      == copies_in_threads(mice, piece)
  }
}

// With what's waiting, the spare comes to exactly the threads of the mice that it has got to.
pub spec fn Cloths.is_spare_true_to(self, mice: [Mouse]) -> Bool {
  @mice_on_spare <= mice.size and every piece: Strand {
    copies_drawn(@on_spare, piece) + copies_drawn(@for_both, piece)
      == copies_in_threads(mice[..@mice_on_spare], piece)
  }
}

pub spec fn copies_in_threads(mice: [Mouse], piece: Strand) -> Int {
  mice.sum(mouse => mouse.copies_in_thread(piece))
}

// Where this mouse's changes wait for the page. Once its thread is on the spare, they have to be
// made on both cloths. Until then the spare needs none, since it will get the whole thread.
pub fn Cloths.undrawn_of(self, mouse: Size) -> edit List<Strand> {
  if mouse < @mice_on_spare { @for_both } else { @for_shown }
}

// What has been sewn and unpicked since this was last called, and the spare's next few mice.
pub fn Cloths.take_new(edit self, mice: [Mouse], time: F64) -> Sewing {
  due = @mice_due(time, mice.size)
  sewing = Sewing {
    changes: @for_shown + @for_both,
    for_spare: @for_both + all_strands(mice[@mice_on_spare..due]),
    is_spare_ready: due == mice.size,
  }

  @for_shown.clear()
  @for_both.clear()
  @on_shown = proof_only(@on_shown + sewing.changes)
  @on_spare = proof_only(@on_spare + sewing.for_spare)
  @mice_on_spare = due
  if sewing.is_spare_ready { @start_over(@on_spare, time) }
  sewing
}

// All the thread that's on the floor, for a picture that has to start from nothing.
pub fn Cloths.take_all(edit self, mice: [Mouse], time: F64) -> List<Strand> {
  all = all_strands(mice)
  @start_over(proof_only(all), time)
  all
}

// From now on the page shows a cloth with just this on it, and has a blank spare.
fn Cloths.start_over(edit self, on_shown: ProofOnly<List<Strand>>, time: F64) {
  self = Cloths { on_shown, for_shown: [], spare_starts_at: time + seconds_between }
}

// How many mice should be on the spare by now.
fn Cloths.mice_due(self, time: F64, all_mice: Size) -> Size {
  require @mice_on_spare <= all_mice
  claim @mice_on_spare <= result <= all_mice

  share = (time - @spare_starts_at) / seconds_to_sew
  (share * F64(all_mice)).to_int_clamped(@mice_on_spare, all_mice)
}

fn all_strands(mice: [Mouse]) -> List<Strand> {
  claim every piece: Strand {
    copies_drawn(result, piece) == copies_in_threads(mice, piece)
  }

  var all = List<Strand>()
  for mouse in mice { all.append(mouse.strands()) }
  all
}
