// Everything that's in the house, and the claims that always hold of it. stepping.stet has what
// time does to it, and changes.stet what the viewer does. Nothing here draws, so it all runs in
// plain tests.
import math
import shading { Vec2, direction }
import ./chart { is_newborn, is_one_stride }
import ./cloths { Cloths, copies_in_threads }
import ./colony
import ./crumbs { Crumbs }
import ./fear
import ./floor_plan
import ./foraging
import ./furniture { Piece }
import ./grid { Tile }
import ./house { House }
import ./kitten { Kitten, thump_reach }
import ./landing
import ./luck { Luck }
import ./mouse { Mouse }
import ./nests { Nest, Nests }
import ./strands { Sewing, Strand, copies_drawn }

part stepping, changes

// A box as it was when it was taken away.
pub data TakenBox { number: Size, piece: Piece, nest: Nest }

pub type World {
  pub readonly house: House,
  pub readonly mice: List<Mouse>,
  pub readonly nests: Nests = nests.first_nests(),
  pub readonly crumbs: Crumbs,
  pub readonly kitten: Kitten = Kitten(),
  pub readonly time: F64 = 0.0,
  pub readonly followed: Size? = none,
  pub readonly last_taken: TakenBox? = none,  // It's none once it has been put back.
  luck: Luck,
  cloths: Cloths,
}
  // The thread that the page is told to draw is exactly that of the mice that are in the house.
  claim @cloths.is_shown_true_to(@mice)
  claim @cloths.is_spare_true_to(@mice)
  claim every mouse in @mice { mouse.is_handed_over() }
  claim every pub method except [take_new_strands, take_all_strands] {
    identical(@cloths.on_shown, old @cloths.on_shown)
      and identical(@cloths.on_spare, old @cloths.on_spare)
  }
  // At every moment, a mouse in flight is on a shortest known way, and a lost one knows none.
  claim every mouse in @mice { fear.heeds_its_map(mouse) }
  // Only the passing of time changes a map. Nothing that the viewer does can.
  claim every pub method except [step, run_for] {
    @mice.size == old @mice.size and every i, mouse in @mice {
      identical(mouse.body.chart.stitches, (old @mice)[i].body.chart.stitches)
    }
  }
  // Nor can it move a mouse, except with the furniture.
  claim every pub method except [step, run_for, push] {
    every i, mouse in @mice {
      i < old @mice.size and mouse.body.tile() == (old @mice)[i].body.tile()
    }
  }
  // Nor can it end a fright.
  claim every pub method except [step, run_for] {
    every i, before in old @mice {
      if before.is_frightened() { i < @mice.size and @mice[i].is_frightened() }
    }
  }
  // The ledger has a mouth for each mouse, and is never started again.
  claim @crumbs.mouths.size == @mice.size
  claim every method {
    @crumbs.dropped >= old @crumbs.dropped and @crumbs.eaten >= old @crumbs.eaten
  }
  claim every pub method except [step, run_for, scatter, push, set_down_box, take_box, put_back] {
    identical(@crumbs, old @crumbs)
  }
  // No crumb that's counted as on the floor is under a piece, in a hole or in a wall.
  claim @crumbs.lie_on_bare_floor(@house)
  // No mouse rests, and no crumb is hoarded, in a box that isn't there. A pup starts out resting.
  claim every mouse in @mice { mouse.is_housed_in(@house) }
  claim every refuge, _ in @crumbs.hoards { @house.pieces.has(refuge) }
  claim @house.box_count() <= 8
  // The box that's waiting to be put back isn't in the house, and no new one can take its number.
  claim if @last_taken is some(box) {
    box.piece.kind == :box and not @house.pieces.has(box.number) and box.number < @house.next_number
  }
  // It waits unchanged, for however long.
  claim every method except [take_box, put_back] { identical(@last_taken, old @last_taken) }
  // No more crumbs can go back into it than spilled from it, and only mice can make them fewer.
  claim every method except [take_box] { @crumbs.spilled.sum() <= old @crumbs.spilled.sum() }
  claim every pub method except [step, run_for, take_box, put_back] {
    @crumbs.spilled.sum() == old @crumbs.spilled.sum()
  }

pub fn World.new(mouse_count: Size, seed: u32) -> World {
  house = House()
  var luck = Luck(seed), mice = List<Mouse>(), undrawn = List<Strand>()
  for count, home in nests.first_homes(mouse_count) {
    invariant mice.size == count
    invariant every piece: Strand {
      copies_drawn(undrawn, piece) == copies_in_threads(mice, piece)
    }

    var mouse = Mouse(house, home, luck.seed(), nest_hue: nests.at_nightfall[home].hue)
    mouse.hand_over(edit undrawn)
    mice.push(mouse)
  }

  crumbs = Crumbs(mouse_count, floor_plan.refuges_at_nightfall)
  World { house, mice, crumbs, luck, cloths: Cloths(undrawn) }
}

// The world that the page opens on. It has had a head start, so that there are buds to see.
pub fn World.at_nightfall() -> World {
  var world = World(2000, 1)
  world.run_for(50)
  world
}

// What has been sewn and unpicked since this was last called, and the spare's next few mice.
pub fn World.take_new_strands(edit self) -> Sewing {
  claim if result.is_spare_ready {
    identical(@cloths.on_shown, old @cloths.on_spare + result.for_spare)
      and @cloths.on_spare.is_empty()
  } else {
    identical(@cloths.on_shown, old @cloths.on_shown + result.changes)
      and identical(@cloths.on_spare, old @cloths.on_spare + result.for_spare)
  }

  claim every piece: Strand {
    copies_drawn(@cloths.on_shown, piece) == copies_in_threads(@mice, piece)
  }

  @cloths.take_new(@mice, @time)
}

// All the thread that's on the floor, for a picture that has to start from nothing.
pub fn World.take_all_strands(edit self) -> List<Strand> {
  claim identical(@cloths.on_shown, result)
    and @cloths.for_shown.is_empty()
    and @cloths.on_spare.is_empty()

  @cloths.take_all(@mice, @time)
}
