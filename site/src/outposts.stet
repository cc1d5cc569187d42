// Outings that start from a refuge other than home, which open a second blossom there.
import ./exploring
import ./fear
import ./furniture { Piece }
import ./grid { Side, Tile }
import ./homes
import ./house { House }
import ./mouse { Mouse, is_calm_step }

const running_speed: F32 = 8
const share_of_outings: F32 = 1.0 / 3.0

// A refuge that a mouse has rested in. `piece` is as it stood then, and `bed` is where it woke.
pub data Haunt { refuge: Size, piece: Piece, bed: Tile }

// It's waking from a rest. Two haunts are enough to keep, since only one of them can be home.
pub fn remember_shelter(edit mouse: Mouse, house: House) {
  haunt = Haunt {
    refuge: mouse.shelter,
    piece: house.pieces[mouse.shelter],
    bed: mouse.body.tile(),
  }

  earlier = mouse.haunts.first_where(other => other.refuge != haunt.refuge)
  mouse.haunts = if earlier is some(other) { [haunt, other] } else { [haunt] }
}

// An earlier haunt doesn't take its place.
pub fn forget_outpost(edit mouse: Mouse) {
  home = mouse.home
  mouse.haunts.retain(haunt => haunt.refuge == home)
}

// Returns false if this outing is to start from home.
pub fn set_out_for_outpost(edit mouse: Mouse, house: House) -> Bool {
  claim if result {
    mouse.outpost() is some(haunt) and mouse.body.is_bound_for(:tile(haunt.bed))
  }

  outpost = mouse.outpost() else return false
  if feels_outpost_gone(mouse, house) or not mouse.luck.chance(share_of_outings) { return false }
  if not mouse.body.head_for(:tile(outpost.bed)) { return false }
  mouse.mood = :bound_for_outpost
  true
}

pub fn run_to_outpost(edit mouse: Mouse, house: House, seconds: F32) {
  proved require mouse.mood == :bound_for_outpost
  claim is_calm_step(old mouse, mouse, house)

  outpost = mouse.outpost() else panic("a mouse that loses its outpost on the way takes fright")
  match mouse.body.run(house, running_speed * seconds) {
    :underway => {}
    :surprised => if not mouse.body.head_for(:tile(outpost.bed)) { homes.head_home(edit mouse) }
    :arrived if house.refuge_at(mouse.body.tile()) == outpost.refuge =>
      exploring.begin_loop(edit mouse, outpost.refuge)
    :arrived => lose_outpost(edit mouse, is_shock: true)
  }
}

// Whether it can feel that something else is now where its outpost stood.
pub fn feels_outpost_gone(mouse: Mouse, house: House) -> Bool {
  outpost = mouse.outpost() else return false
  here = mouse.body.tile()
  if not outpost.piece.area().grown_by(1).has(here) { return false }
  if outpost.piece.covers(here) and house.refuge_at(here) is some(refuge) {
    if refuge != outpost.refuge { return true }
  }

  (Side.all.map(side => grid.beside(here, side)) + [here]).any(tile => {
    ground = house.ground_at(tile)
    outpost.piece.covers(tile) and ground != :refuge and mouse.body.chart.belief(tile) == ground
  })
}

pub fn lose_outpost(edit mouse: Mouse, is_shock: Bool) {
  claim identical(mouse.body, old mouse.body)

  forget_outpost(edit mouse)
  if is_shock { fear.startle(edit mouse, 0.6) }
}
