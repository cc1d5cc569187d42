// One mouse. What it does in each mood is in homes.stet, exploring.stet, outposts.stet,
// foraging.stet and fear.stet.
import ./body { Body }
import ./chart { is_one_stride }
import ./exploring
import ./fear
import ./foraging
import ./grid { Tile }
import ./homes
import ./house { House }
import ./landing
import ./luck { Luck }
import ./outing { Outing }
import ./outposts { Haunt }
import ./strands { Strand, copies_among, copies_drawn }

pub type Mood =
  | resting
  | exploring
  | sniffing
  | fetching
  | bound_for_outpost
  | racing_home
  | frozen
  | fleeing
  | lost

pub const least_confidence: F32 = 3.5

pub data Mouse {
  tag: u32,  // Tells it from the others, and picks its name and its fur.
  body: Body,
  luck: Luck,
  boldness: F32,  // From 0.0 to 1.0, and fixed at birth.
  hue: F32,
  home: Size,                // The number of a refuge, which may be a box that has been taken away.
  shelter: Size,             // The refuge that it's resting in, or last rested in.
  bed: Tile,                 // Where it last slept at home, which is where it thinks that home is.
  haunts: List<Haunt> = [],  // The last two refuges that it woke in, the latest first.
  outing: Outing,
  mood: Mood = :resting,
  is_hidden: Bool = true,  // A resting mouse is still seen until it has crept right inside.
  wait: F32,  // The seconds until it next stirs.
  confidence: F32 = least_confidence,  // How many tiles of strange floor it can face.
  outings: Int = 0,
  seconds_in_home: F32 = 0,  // Since it was born there, or moved there.
  larder: Tile? = none,      // Where it found a crumb on its last outing.
  is_hungry: Bool = false,
  is_turned_out: Bool = false,  // Its home was taken from over its head since it last rested.
  sought_refuge: Size? = none,  // The one whose scent it's going by, while it's lost.
  seconds_seeking: Map<Size, F32> = Map(),  // How long it has sought each since it last rested.
}

pub fn Mouse.new(house: House, home: Size, seed: u32, nest_hue: F32 = 0) -> Mouse {
  claim result.home == home and result.is_housed_in(house)
  claim result.body.chart.handed_over.is_empty()

  var luck = Luck(seed)

  // Most mice are timid, and the few bold ones make the long tendrils.
  boldness = luck.between(0, 1).powi(7)
  hue = nest_hue + boldness.pow(0.4) * -0.15 + luck.around(0.03)
  body = Body(house, house.pieces[home].center())
  (outing, wait) = (Outing(least_confidence, edit luck), luck.between(0, 10))
  Mouse {
    tag: seed,
    bed: body.tile(),
    body,
    luck,
    boldness,
    hue,
    home,
    shelter: home,
    outing,
    wait,
  }
}

pub fn Mouse.is_frightened(self) -> Bool { @mood is :frozen | :fleeing | :lost }

pub fn Mouse.is_on_route(self) -> Bool {
  @mood is :fetching | :bound_for_outpost | :racing_home | :fleeing
}

// The last refuge other than its home that it has rested in, unless it has found that gone.
pub fn Mouse.outpost(self) -> Haunt? { @haunts.first_where(haunt => haunt.refuge != @home) }

pub fn Mouse.is_exploring_from_outpost(self) -> Bool {
  @mood is :exploring | :sniffing and @outing.is_from_outpost
}

// It can't tell whether a home that has gone from its place was moved or taken.
pub fn Mouse.has_lost_home(self) -> Bool {
  @mood != :resting and (@is_turned_out or @body.chart.belief(@bed) != :refuge)
}

pub fn Mouse.wakes_within(self, seconds: F32) -> Bool { @is_hidden and @wait <= seconds }

// Only a resting mouse is hidden, and the refuge that it rests in is in the house. Its home may be
// a box that has been taken away, but that number has already been given out, so no new box can
// turn out to be its home.
pub spec fn Mouse.is_housed_in(self, house: House) -> Bool {
  (not @is_hidden or @mood == :resting)
    and (@mood != :resting or house.pieces.has(@shelter))
    and @home < house.next_number
}

// How many of the tiles that it knows have a strand just like this piece.
pub spec fn Mouse.copies_in_thread(self, piece: Strand) -> Int {
  copies_among(@body.chart.stitches.values(), @hue, piece)
}

// Every change to its thread has been taken away to be drawn.
pub spec fn Mouse.is_handed_over(self) -> Bool {
  every piece: Strand {
    copies_among(@body.chart.handed_over, @hue, piece) == @copies_in_thread(piece)
  }
}

// Its whole thread, which has one strand for each tile that it knows.
pub fn Mouse.strands(self) -> List<Strand> {
  claim result.size == @body.chart.stitches.size
  claim every strand in result { not strand.is_unpicked }
  claim every piece: Strand { copies_drawn(result, piece) == @copies_in_thread(piece) }

  @body.chart.stitches.map((_, stitch) => Strand.of(stitch, @hue))
}

// Adds what it has sewn and unpicked since this was last called.
pub fn Mouse.hand_over(edit self, edit undrawn: List<Strand>) {
  claim @is_handed_over() and identical(@body.chart.stitches, old @body.chart.stitches)
  claim every piece: Strand {
    copies_drawn(undrawn, piece) - copies_drawn(old undrawn, piece)
      == @copies_in_thread(piece) - copies_among(old @body.chart.handed_over, @hue, piece)
  }

  if not @body.chart.has_needlework() { return }
  undrawn.append(@body.hand_over_needlework().map(work => Strand.of_work(work, @hue)))
}

// A piece of furniture has just been moved. It carries off the mice that are resting in it, and
// sweeps aside those that are in its way, but it doesn't tell them what has happened.
pub fn Mouse.make_way(edit self, house: House, piece: Size) {
  claim identical(@body.chart.stitches, old @body.chart.stitches)
  claim if (old self).is_housed_in(house) { @is_housed_in(house) }

  if @mood == :resting and @shelter == piece {
    @body.displace(house.pieces[piece].center())
    @is_hidden = true
    fear.startle(edit self, 0)
  } else if house.is_solid(@body.tile()) {
    @body.displace(grid.nearest_in(landing.place_for_mouse(house, @body.tile()), @body.at, 0.3))
    (@mood, @is_hidden, @wait) = (:frozen, false, @luck.between(0.1, 0.4))
  }
}

// A box has just been taken away. If the mouse was resting in it, it's left there in the open.
pub fn Mouse.turn_out(edit self, box: Size) {
  claim identical(@body, old @body) and identical(@hue, old @hue) and @home == old @home
  claim if old @mood == :resting and old @shelter == box {
    @mood == :frozen and not @is_hidden
  } else {
    identical(self, old self)
  }

  if @mood != :resting or @shelter != box { return }
  (@is_hidden, @is_turned_out) = (false, @home == box)
  if @home != box { outposts.forget_outpost(edit self) }
  fear.freeze(edit self, @luck.between(0.5, 1))
}

pub fn Mouse.step(edit self, house: House, seconds: F32) {
  claim is_one_stride(old @body.chart, @body.chart, house)
  claim if old @is_hidden and old @mood == :resting {
    @body.tile() == old @body.tile() and @outings == old @outings
  }

  claim identical(@hue, old @hue)
    and identical(@body.chart.handed_over, old @body.chart.handed_over)
  claim if fear.heeds_its_map(old self) {
    fear.heeds_its_map(self) and fear.keeps_to_its_route(old self, self)
  }

  claim fear.is_calmed_only_by_shelter(old self, self, house)
  claim if (old self).is_housed_in(house) { @is_housed_in(house) }

  @wait -= seconds

  // A box's season stands still while it's away, so its mice come no nearer to outstaying it.
  if house.pieces.has(@home) { @seconds_in_home += seconds }
  is_using_outpost = @mood == :bound_for_outpost or @is_exploring_from_outpost()
  match @mood {
    :resting => homes.rest(edit self, house, seconds)
    :exploring => exploring.explore(edit self, house, seconds)
    :sniffing => if @wait <= 0 { exploring.finish_sniffing(edit self) }
    :fetching => foraging.fetch(edit self, house, seconds)
    :bound_for_outpost => outposts.run_to_outpost(edit self, house, seconds)
    :racing_home => homes.race_home(edit self, house, seconds)
    :frozen => if @wait <= 0 { fear.come_to(edit self, house) }
    :fleeing => fear.keep_fleeing(edit self, house, seconds)
    :lost => fear.grope(edit self, house, seconds)
  }

  if not @is_hidden and outposts.feels_outpost_gone(self, house) {
    outposts.lose_outpost(edit self, is_shock: is_using_outpost)
  }
}

// What a step in any calm mood keeps true, even if it ends in a fright.
pub spec fn is_calm_step(before: Mouse, after: Mouse, house: House) -> Bool {
  is_one_stride(before.body.chart, after.body.chart, house)
    and fear.heeds_its_map(after)
    and (not before.is_housed_in(house) or after.is_housed_in(house))
}
