// One mouse, and what it decides to do.
import ./body { Body, Encounter }
import ./grid { Tile }
import ./house { House }
import ./luck { Luck }
import ./nests
import ./outing { Outing }
import ./strands { Strand }

// Speeds are in tiles a second.
const creeping: F32 = 2.6
const trotting: F32 = 4.5
const racing: F32 = 11

pub type Mood = resting | exploring | sniffing | racing_home

// `boldness` is from 0.0 to 1.0, and is born with it. `confidence` is how many tiles of strange
// floor it can face. `home` is a refuge's number, and `bed` is the tile where it last slept there.
// `wait` is the seconds until it stirs.
pub data Mouse {
  body: Body,
  luck: Luck,
  boldness: F32,
  hue: F32,
  home: Size,
  bed: Tile,
  outing: Outing,
  mood: Mood = :resting,
  wait: F32,
  confidence: F32 = 3.5,
  outings: Int = 0,
}

pub fn Mouse.new(house: House, home: Size, seed: u32) -> Mouse {
  var luck = Luck(seed)

  // Most mice are timid, and the few bold ones make the long tendrils.
  boldness = luck.between(0, 1).powi(7)
  hue = nests.all[home].hue + boldness.pow(0.4) * -0.15 + luck.around(0.03)
  body = Body(house, house.pieces[home].center())
  (outing, wait) = (Outing(1, edit luck), luck.between(0, 10))
  Mouse { bed: body.tile(), body, luck, boldness, hue, home, outing, wait }
}

// Its whole thread, which has one strand for each tile that it knows.
pub fn Mouse.strands(self) -> List<Strand> {
  claim result.size == @body.chart.stitches.size

  @body.chart.stitches.map((_, stitch) => Strand.of(stitch, @hue))
}

pub fn Mouse.step(edit self, house: House, seconds: F32) {
  @wait -= seconds
  match @mood {
    :resting => @rest(house, seconds)
    :exploring => @explore(house, seconds)
    :sniffing => if @wait <= 0 { @finish_sniffing() }
    :racing_home => @race_home(house, seconds)
  }
}

// A mouse that has come home is still seen until it has crept right inside.
pub fn Mouse.is_hidden(self, house: House) -> Bool {
  @mood == :resting and (house.pieces[@home].center() - @body.at).length() < 0.4
}

fn Mouse.rest(edit self, house: House, seconds: F32) {
  if not @is_hidden(house) {
    way_in = house.pieces[@home].center() - @body.at
    @body.turn_toward(way_in, seconds * 12)
    @body.shift(house, way_in.normalize_or_zero() * (trotting * seconds))
    @bed = @body.tile()
  } else if @wait <= 0 {
    @set_out()
  }
}

fn Mouse.set_out(edit self) {
  @outing = Outing(@confidence, edit @luck)
  @body.heading = nests.all[@home].bearing(edit @luck) + @outing.lean()
  @mood = :exploring
}

fn Mouse.explore(edit self, house: House, seconds: F32) {
  speed = if @outing.leg == :homeward { trotting } else { creeping + @boldness * 2 }
  _ = @outing.advance(edit @body, house, grid.center_of(@bed), speed * seconds)
  if @outing.leg != :outward and @is_at_home(house) {
    @come_home()
  } else if @outing.nerve <= 0 {
    @sniff()
  }
}

fn Mouse.sniff(edit self) { (@mood, @wait) = (:sniffing, @luck.between(0.4, 1.3)) }

// A mouse in the open loops back over new ground. One that has crept along a wall, or has used up
// all of its nerve, races back the way that it knows.
fn Mouse.finish_sniffing(edit self) {
  if @outing.leg == :outward and not @outing.is_by_wall() {
    @outing.turn_back((grid.center_of(@bed) - @body.at).length())
    @mood = :exploring
  } else if @body.head_for(:tile(@bed)) {
    @mood = :racing_home
  }
}

fn Mouse.race_home(edit self, house: House, seconds: F32) {
  _ = @body.run(house, racing * seconds)
  if @is_at_home(house) { @come_home() }
}

pub fn Mouse.is_at_home(self, house: House) -> Bool {
  house.ground_at(@body.tile()) == :refuge and house.pieces[@home].covers(@body.tile())
}

// Each safe return makes it a little braver, though the first few count for the most.
fn Mouse.come_home(edit self) {
  @outings += 1
  @confidence += (1.15 + @boldness * 7) / (1 + F32(@outings) * 0.25)
  (@mood, @wait) = (:resting, @luck.between(2, 9) + @confidence * 0.4)
}
