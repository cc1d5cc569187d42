import ./crumbs { Crumbs }
import ./floor_plan { basket, sofa, tea_table }
import ./grid { Area, Side, Tile, tile_at }
import ./helpers { house_with, is_indoors, mouse_at, number_of }
import ./house { House }
import ./luck { Luck }
import ./world { World }

// Drops crumbs as a click with the Crumbs tool does, and returns the tile of each.
fn click_crumbs(edit world: World, column: Int, row: Int) -> List<Tile> {
  before = world.crumbs.floor
  world.scatter(grid.center_of(tile_at(column, row)), 40, 3.5)
  var landed = List<Tile>()
  for tile, count in world.crumbs.floor { landed.grow_by(count - before[tile], tile) }
  landed
}

fn crumbs_in(world: World, area: Area) -> Int { area.tiles().sum(tile => world.crumbs.floor[tile]) }

test "crumbs that are dropped on the straw hat lie on bare floor around it" {
  var world = World(0, 1)
  landed = click_crumbs(edit world, 83, 78)
  expect landed.size == 40 and world.crumbs.tally().on_floor == 40
  expect landed.count(tile => world.house.ground_at(tile) == :floor) == 40
  expect crumbs_in(world, Area { left: 80, top: 75, width: 7, height: 7 }) == 40
}

test "a sofa or a basket pushes out the crumbs that it comes down on, and mice can fetch them" {
  (piece, left, top) = each((sofa, 17, 80), (basket, 26, 80))
  var world = World(72, 1)
  _ = click_crumbs(edit world, 22, 73)
  world.run_for(30)
  _ = click_crumbs(edit world, 27, 80)
  before = world.crumbs
  world.push(piece, left, top)

  covered = world.house.pieces[piece].tiles()
  expect covered.sum(tile => before.floor[tile]) >= 10 and before.hoards[basket] > 0
  expect covered.sum(tile => world.crumbs.floor[tile]) == 0
  expect world.crumbs.tally() == before.tally() and world.crumbs.hoards == before.hoards
  for tile, count in before.floor {
    expect covered.has(tile) or world.crumbs.floor[tile] >= count
  }

  around = Area { left: 22, top: 76, width: 11, height: 13 }
  expect crumbs_in(world, around) >= 40
  world.run_for(300)
  expect crumbs_in(world, around) == 0
}

test "crumbs that are dropped just inside the bedroom's west wall all land in the bedroom" {
  var world = World(0, 1)
  expect click_crumbs(edit world, 100, 80).count(tile => floor_plan.bedroom.has(tile)) == 40
}

// The fewest steps to each tile that's within `most` of them, going only where it's allowed.
fn steps_from(starts: [Tile], most: Int, is_allowed: fn(Tile) -> Bool) -> Map<Tile, Int> {
  var steps = Map.of(starts, tile => (tile, 0)), ring: List<Tile> = starts
  for count in 1..=most {
    var farther = List<Tile>()
    for tile in ring {
      for side in Side.all {
        next = grid.beside(tile, side)
        if steps.has(next) or not is_allowed(next) { continue }
        steps[next] = count
        farther.push(next)
      }
    }

    ring = farther
  }

  steps
}

// To reach a tile beyond a wall, a crumb would have had to go the long way round.
test "no crumb crosses a wall or goes through a hole, from any click that's near one" {
  var world = World(0, 1), changed_rooms = 0
  for click in 0..grid.tile_count {
    (column, row) = (grid.column_of(click), grid.row_of(click))
    around = Area { left: column - 1, top: row - 1, width: 3, height: 3 }
    if not is_indoors(click) or around.tiles().all(is_indoors) { continue }
    steps = steps_from([click], 20, is_indoors)
    for tile in click_crumbs(edit world, column, row) {
      expect steps.get(tile) == grid.tiles_apart(click, tile)
      if floor_plan.rooms.any(room => room.has(tile) and not room.has(click)) { changed_rooms += 1 }
    }
  }

  expect changed_rooms > 100  // Those went through doorways.
}

test "a crumb that falls in a stopped hole doesn't travel along the wall to another room" {
  house = house_with([(:hole, 56, 46), (:bed, 54, 26), (:bed, 49, 48)])
  landed = place_for_crumb(house, tile_at(56, 46))
  expect floor_plan.dining_room.has(landed) or floor_plan.parlor.has(landed)
}

test "crumbs that are dropped on a wall fall on both sides of it" {
  var world = World(0, 1)
  landed = click_crumbs(edit world, 99, 80)
  in_hall = landed.count(tile => floor_plan.hall.has(tile))
  expect 0 < in_hall < 40 and landed.count(tile => floor_plan.bedroom.has(tile)) == 40 - in_hall
}

// What's left of this is sealed off, once the round tea table is in the parlor's top right corner.
const corner = Area { left: 63, top: 48, width: 5, height: 5 }

test "the tea table sweeps mice into the open parlor, and leaves those that it only shuts in" {
  set_time_limit(5m)
  var world = World.at_nightfall(), swept = 0, shut_in = 0
  world.run_for(60)
  before = world.mice
  world.push(tea_table, 57, 48)
  for number, mouse in world.mice {
    earlier = before[number].body
    expect mouse.body.chart.stitches == earlier.chart.stitches
    if world.house.pieces[tea_table].covers(earlier.tile()) {
      expect floor_plan.parlor.has(mouse.body.tile()) and not corner.has(mouse.body.tile())
      expect mouse.mood == :frozen and not world.house.is_solid(mouse.body.tile())
      swept += 1
    } else {
      expect mouse.body.at == earlier.at
      if corner.has(earlier.tile()) { shut_in += 1 }
    }
  }

  expect swept >= 5 and shut_in >= 1
}

test "crumbs from under the tea table, or off the top of it, stay out of the pocket behind it" {
  var world = World(0, 1)
  _ = click_crumbs(edit world, 65, 50)
  before = world.crumbs.floor
  world.push(tea_table, 57, 48)
  pocket = corner.tiles().filter(tile => not world.house.is_solid(tile))
  shut_in = pocket.map(tile => before[tile])
  expect 0 < shut_in.sum() < 40 and pocket.map(tile => world.crumbs.floor[tile]) == shut_in

  _ = click_crumbs(edit world, 65, 50)
  world.run_for(1200)  // Some fall from the table too.
  expect pocket.map(tile => world.crumbs.floor[tile]) == shut_in
}

fn mouse_swept_from(house: House, piece: Size, tile: Tile) -> Tile {
  var mouse = mouse_at(house, grid.center_of(tile), :exploring)
  mouse.make_way(house, piece)
  mouse.body.tile()
}

fn crumb_swept_from(house: House, tile: Tile) -> Tile {
  var crumbs = Crumbs(0, 0)
  crumbs.drop(tile)
  crumbs.sweep(house)
  crumbs.floor.find(1) else panic("a crumb can't vanish")
}

type Outcome = nearest | past_a_pocket | no_way_out

// Works out the tiles that will do for what's under a piece, and then how far off they are.
fn expect_swept_well(
  house: House,
  piece: Size,
  can_take: fn(Tile) -> Bool,
  swept_from: fn(Tile) -> Tile,
  edit outcomes: Set<Outcome>,
) {
  all: List<Tile> = List.filled_by(grid.tile_count, tile => tile)
  refuges = all.filter(tile => house.ground_at(tile) == :refuge)
  walks = steps_from(refuges, 999, tile => not house.is_solid(tile))
  open = all.filter(tile => is_indoors(tile) and can_take(tile))
  free = open.filter(tile => walks.has(tile))
  covered = house.pieces[piece].tiles()
  beside = steps_from(covered, 1, _ => true)
  has_way_out = free.any(tile => beside.has(tile))

  to_open = steps_from(open, 99, is_indoors)
  to_wanted = steps_from(if has_way_out { free } else { open }, 99, is_indoors)
  for tile in covered {
    landed = swept_from(tile)
    expect to_wanted.get(landed) == 0
    expect steps_from([tile], to_wanted[tile], is_indoors).has(landed)
    outcomes.add(
      if not has_way_out {
        :no_way_out
      } else if to_wanted[tile] > to_open[tile] {
        :past_a_pocket
      } else {
        :nearest
      }
    )
  }
}

// Tries a crumb under each of a piece's tiles, and a mouse too unless it's a refuge.
fn expect_all_swept_well(house: House, piece: Size, edit outcomes: Set<Outcome>) {
  expect_swept_well(
    house,
    piece,
    tile => house.ground_at(tile) == :floor,
    tile => crumb_swept_from(house, tile),
    edit outcomes,
  )
  if house.pieces[piece].kind.is_refuge { return }
  expect_swept_well(
    house,
    piece,
    tile => not house.is_solid(tile),
    tile => mouse_swept_from(house, piece, tile),
    edit outcomes,
  )
}

fn crowd_a_corner(seed: u32, edit outcomes: Set<Outcome>) {
  var house = House(), luck = Luck(seed)
  room = floor_plan.rooms[luck.below(floor_plan.rooms.size)]
  (is_left, is_top) = (luck.chance(0.5), luck.chance(0.5))
  for _ in 0..20 {
    piece = luck.below(house.pieces.size)
    kind = house.pieces[piece].kind
    (across, down) = (max(luck.below(24) - 8, 0), max(luck.below(24) - 8, 0))
    left = if is_left { room.left + across } else { room.right() - kind.width - across }
    top = if is_top { room.top + down } else { room.bottom() - kind.height - down }
    if house.move(piece, left, top) { expect_all_swept_well(house, piece, edit outcomes) }
  }
}

test "whatever is swept goes to the nearest tile with a way out, if the piece has one beside it" {
  set_time_limit(5m)
  var outcomes = Set<Outcome>()
  for seed in 0..40 { crowd_a_corner(u32(seed), edit outcomes) }
  expect outcomes.has(:nearest) and outcomes.has(:past_a_pocket)
}

test "under a chair that's fenced in, the nearest open tile has to do" {
  house = house_with([(:teapot, 40, 30), (:bed, 13, 3), (:trunk, 3, 15), (:chair, 8, 10)])
  var outcomes = Set<Outcome>()
  expect_all_swept_well(house, number_of(house, :chair), edit outcomes)
  expect outcomes == Set.of([Outcome.no_way_out])
}

test "the way out from under the stove is into the kitchen" {
  expect nearest_opening(House(), tile_at(5, 3)) == tile_at(5, 10)
}
