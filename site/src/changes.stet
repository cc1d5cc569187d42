// The changes that the viewer can make to the world.
part of world

// A crumb that falls on a piece or a hole rolls off it.
pub fn World.scatter(edit self, at: Vec2, count: Size, spread: F32) {
  claim @crumbs.dropped == old @crumbs.dropped + count
  claim @crumbs.floor.sum() == old @crumbs.floor.sum() + count

  for _ in 0..count {
    offset = direction(@luck.between(0, math.tau)) * @luck.around(spread)
    tile = landing.end_of_throw(@house, at, at + offset)
    @crumbs.drop(landing.place_for_crumb(@house, tile, thrown_from: grid.tile_under(at)))
  }
}

// The kitten can land on the furniture, but not on a wall.
pub fn World.pounce(edit self, at: Vec2) {
  tile = grid.tile_under(at)
  @kitten.pounce(
    if @house.is_wall(tile) { grid.center_of(landing.nearest_opening(@house, tile)) } else { at }
  )
}

// Pushes a piece of furniture toward a corner. No mouse's chart changes until it meets the change.
pub fn World.push(edit self, piece: Size, left: Int, top: Int) {
  // It only moves the mice that are resting in it, or that it comes down on.
  claim every i, before in old @mice {
    (before.mood == :resting and before.shelter == piece)
      or @house.is_solid(before.body.tile())
      or identical(@mice.get(i), some(before))
  }

  claim @crumbs.are_swept_from(old @crumbs, @house)

  // A box may have been taken away since the viewer grasped it.
  if not @house.pieces.has(piece) or not @house.push(piece, left, top) { return }
  @crumbs.sweep(@house)
  for edit mouse in @mice { mouse.make_way(@house, piece) }
}

// Sets down an empty box with its corner here, and returns its number. No mouse is told or moved.
pub fn World.set_down_box(edit self, left: Int, top: Int) -> ignorable Size {
  claim identical(@mice, old @mice)
  claim if fails { identical(self, old self) } else { @is_brand_new(result) }
  claim @crumbs.tally() == old @crumbs.tally()
  claim every refuge, hoard in old @crumbs.hoards { @crumbs.hoards.get(refuge) == hoard }
  claim every tile: Tile {
    not @house.is_bare_floor(tile) or @crumbs.floor[tile] >= old @crumbs.floor[tile]
  }

  number = @house.add_box(left, top)

  // The last box that was taken may yet come back, so its color is still spoken for.
  var others = @nests.values()
  if @last_taken is some(taken) { others.push(taken.nest) }
  @nests[number] = nests.for_box(others, edit @luck)
  @crumbs.sweep(@house)
  @crumbs.start_hoard(number)
  number
}

// It has inherited no hoard, residents or season.
spec fn World.is_brand_new(self, box: Size) -> Bool {
  @house.is_box(box)
    and @crumbs.hoards.get(box) == 0
    and @nests.get(box) is some(nest)
    and nest.season_age == 0
    and every mouse in @mice { mouse.home != box }
}

// Takes a box away, and no other piece. Only the mice that are resting in it find out.
pub fn World.take_box(edit self, number: Size) {
  spec is_box = (old @house).is_box(number)
  spec hoard = (old @crumbs.hoards).get(number) else 0
  claim if is_box { not @house.pieces.has(number) } else { identical(self, old self) }
  claim every other, piece in old @house.pieces {
    other == number or @house.pieces.get(other) == piece
  }

  claim every i, before in old @mice {
    if is_box and before.mood == :resting and before.shelter == number {
      @mice[i].mood == :frozen and not @mice[i].is_hidden and identical(@mice[i].body, before.body)
    } else {
      identical(@mice[i], before)
    }
  }

  claim if is_box {
    @last_taken is some(box)
      and box.number == number
      and box.piece == (old @house.pieces)[number]
      and identical((old @nests).get(number), some(box.nest))
  }

  // Its whole hoard goes onto the tiles where it stood, and no other crumb moves.
  claim if is_box { @crumbs.floor.sum() == old @crumbs.floor.sum() + hoard }
  claim if is_box { @crumbs.spilled.sum() == hoard }
  claim @crumbs.mouths == old @crumbs.mouths and @crumbs.dropped == old @crumbs.dropped
  claim @crumbs.eaten == old @crumbs.eaten
  claim every other: Size {
    other == number or @crumbs.hoards.get(other) == (old @crumbs.hoards).get(other)
  }

  claim every tile: Tile {
    @crumbs.floor[tile] == old @crumbs.floor[tile] or (old @house.pieces)[number].covers(tile)
  }

  if not @house.is_box(number) { return }
  nest = @nests.swap_remove(number) else panic("every box has a nest")
  @last_taken = TakenBox { number, piece: @house.pieces[number], nest }
  @crumbs.spill_hoard(number, @house.remove_box(number))
  for edit mouse in @mice { mouse.turn_out(number) }
}

// Returns the last box that was taken, if any, to where it stood. No mouse is told or moved.
pub fn World.put_back(edit self) {
  claim identical(@mice, old @mice)
  claim if fails or old @last_taken is none { identical(self, old self) }
  claim fails == (old @last_taken is some(box) and (old @house).refusal_of(box.piece) is not none)
  claim if succeeds and old @last_taken is some(box) {
    @last_taken is none and @has_back(box, old self)
  }

  // Only its own crumbs leave the floor, or a tile that's still bare.
  claim if succeeds and old @last_taken is not none {
    @crumbs.floor.sum() == old @crumbs.floor.sum() - old @crumbs.spilled.sum()
  }

  claim @crumbs.mouths == old @crumbs.mouths and @crumbs.dropped == old @crumbs.dropped
  claim @crumbs.eaten == old @crumbs.eaten
  claim every tile: Tile {
    not @house.is_bare_floor(tile)
      or @crumbs.floor[tile] >= old @crumbs.floor[tile] - old @crumbs.spilled[tile]
  }

  box = @last_taken else return
  @house.restore_box(box.number, box.piece)
  @nests[box.number] = box.nest
  @crumbs.restore_hoard(box.number)
  @crumbs.sweep(@house)
  @last_taken = none
}

// The box is as it was, with what was left of its spill, and no other piece or hoard has changed.
spec fn World.has_back(self, box: TakenBox, before: World) -> Bool {
  @house.pieces.get(box.number) == box.piece
    and @house.box_count() == before.house.box_count() + 1
    and identical(@nests.get(box.number), some(box.nest))
    and @crumbs.hoards.get(box.number) == before.crumbs.spilled.sum()
    and every other: Size {
      other == box.number
        or (@house.pieces.get(other) == before.house.pieces.get(other)
          and @crumbs.hoards.get(other) == before.crumbs.hoards.get(other))
    }
}

// Follows the nearest mouse that's in sight. It stays on for as long as it's followed, even if the
// season of its nest ends.
pub fn World.follow(edit self, at: Vec2) {
  var nearest: F32 = 1000
  for number, mouse in @mice {
    distance = (mouse.body.at - at).length()
    if not mouse.is_hidden and distance < nearest { (nearest, @followed) = (distance, number) }
  }
}

pub fn World.stop_following(edit self) { @followed = none }
