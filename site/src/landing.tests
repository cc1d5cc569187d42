// Where crumbs and mice land, when they're dropped or when furniture comes down on them.
import ./floor_plan
import ./grid { Area, Tile, tile_at }
import ./world { World }

const basket = 3
const hat = 4
const sofa = 22

// Drops crumbs as a click with the Crumbs tool does, and returns the tile of each.
fn click_crumbs(edit world: World, column: Int, row: Int) -> List<Tile> {
  before = world.crumbs.floor
  world.scatter(grid.center_of(tile_at(column, row)), 40, 3.5)
  var landed = List<Tile>()
  for tile, count in world.crumbs.floor { landed.grow_by(count - before[tile], tile) }
  landed
}

fn crumbs_in(world: World, area: Area) -> Int { area.tiles().sum(tile => world.crumbs.floor[tile]) }

test "crumbs that are dropped on the straw hat lie on bare floor around it" {
  var world = World(0, 1)
  landed = click_crumbs(edit world, 83, 78)
  expect landed.size == 40 and world.crumbs.tally().on_floor == 40
  expect landed.count(tile => world.house.ground_at(tile) == :floor) == 40
  expect crumbs_in(world, Area { left: 80, top: 75, width: 7, height: 7 }) == 40
}

test "a sofa or a basket pushes out the crumbs that it comes down on, and mice can fetch them" {
  (piece, left, top) = each((sofa, 17, 80), (basket, 26, 80))
  var world = World(72, 1)
  _ = click_crumbs(edit world, 22, 73)
  world.run_for(30)
  _ = click_crumbs(edit world, 27, 80)
  before = world.crumbs
  world.push(piece, left, top)

  covered = world.house.pieces[piece].tiles()
  expect covered.sum(tile => before.floor[tile]) >= 10 and before.hoards[basket] > 0
  expect covered.sum(tile => world.crumbs.floor[tile]) == 0
  expect world.crumbs.tally() == before.tally() and world.crumbs.hoards == before.hoards
  for tile, count in before.floor {
    expect covered.has(tile) or world.crumbs.floor[tile] >= count
  }

  around = Area { left: 22, top: 76, width: 11, height: 13 }
  expect crumbs_in(world, around) >= 40
  world.run_for(300)
  expect crumbs_in(world, around) == 0
}

test "crumbs that are dropped just inside the bedroom's west wall all land in the bedroom" {
  var world = World(0, 1)
  expect click_crumbs(edit world, 100, 80).count(tile => floor_plan.bedroom.has(tile)) == 40
}
