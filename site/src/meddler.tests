// A viewer who meddles with the world, for rules.tests.
import shading { Vec2, vec2 }
import ./boxes
import ./floor_plan { armchair, bed, drum, kitchen_chair, sofa, study_chair, tea_table, teapot }
import ./furniture { Piece }
import ./grid { Area, Side }
import ./house { House }
import ./world { World }

// One of the nine refuges that have mice at nightfall. The meddling is all around it, so as to get
// in their way.
pub type Target = Int where 0 <= it <= 8

pub type Offset = Int where 0 <= it <= 24
pub type Opening = Int where 0 <= it < 12

pub type Meddling =
  | chair(Offset, Offset)
  | sofa(Offset, Offset)
  | home(Offset, Offset)
  | drum(Offset, Offset)
  | crumbs(Offset, Offset)
  | kitten(Offset, Offset)
  | follow(Offset, Offset)
  | box(Offset, Offset)
  | push_boxes(Offset, Offset)
  | take_boxes
  | replace_boxes
  | put_back
  | take_and_put_back
  | block(Opening)
  | tidy_up

// The pushes that shut each of the seven doorways, and then each of the five holes.
const barricades: List<List<(Size, Int, Int)>> = [
  [(tea_table, 25, 5), (bed, 37, 10)],
  [(bed, 114, 20)],
  [(sofa, 10, 38)],
  [(sofa, 74, 38)],
  [(sofa, 137, 38)],
  [(armchair, 35, 58), (bed, 53, 65)],
  [(bed, 100, 52)],
  [(kitchen_chair, 54, 41), (study_chair, 54, 48)],
  [(kitchen_chair, 120, 41), (study_chair, 120, 48)],
  [(kitchen_chair, 52, 92)],
  [(kitchen_chair, 107, 7), (study_chair, 114, 7)],
  [(kitchen_chair, 152, 57)],
]

// Two of those, which the tests shut on purpose.
pub const kitchen_door = 2
pub const way_into_busy_hole = 8

// Offsets count from 12 tiles above and to the left of the target. A box may be refused.
pub fn meddle(edit world: World, target: Target, meddling: Meddling) {
  (left, top) = (floor_plan.pieces[target].left - 12, floor_plan.pieces[target].top - 12)
  match meddling {
    :chair(x, y) => world.push(kitchen_chair, left + x, top + y)
    :sofa(x, y) => world.push(sofa, left + x - 8, top + y - 2)
    :home(x, y) => world.push(target, left + x, top + y)
    :drum(x, y) => world.push(drum, left + x, top + y)
    :crumbs(x, y) => world.scatter(point(left + x + 2, top + y + 2), 30, 4)
    :kitten(x, y) => world.pounce(point(left + x + 2, top + y + 2))
    :follow(x, y) => world.follow(point(left + x + 2, top + y + 2))
    :box(x, y) => {
      boxes.set_down_or_take(edit world, point(left + x + 2, top + y + 2))
    } catch _ {}
    :push_boxes(x, y) => for number, _ in boxes_in(world) { world.push(number, left + x, top + y) }
    :take_boxes => for number, _ in boxes_in(world) { world.take_box(number) }
    :replace_boxes => for number, box in boxes_in(world) {
      world.take_box(number)
      world.set_down_box(box.left, box.top)
    }
    :put_back => world.put_back() catch _ {}
    :take_and_put_back => for number, _ in boxes_in(world) {
      world.take_box(number)
      world.put_back()
    }
    :block(opening) => for (piece, x, y) in barricades[opening] { world.push(piece, x, y) }
    :tidy_up => for number, piece in floor_plan.pieces { world.push(number, piece.left, piece.top) }
  }
}

pub fn boxes_in(world: World) -> Map<Size, Piece> {
  world.house.pieces.filter((_, piece) => piece.kind == :box)
}

fn point(x: Int, y: Int) -> Vec2 { vec2(F32(x), F32(y)) }

// How many open tiles there are along one side of an area.
fn gaps_beside(house: House, area: Area, side: Side) -> Int {
  outside = area.tiles().map(tile => grid.beside(tile, side)).filter(tile => not area.has(tile))
  outside.count(tile => not house.is_solid(tile))
}

test "each barricade really shuts its doorway or hole" {
  for opening, doorway in floor_plan.doorways {
    var world = World(0, 0)
    meddle(edit world, teapot, :block(opening))
    ends = if doorway.width == 2 { [Side.east, :west] } else { [Side.north, :south] }
    expect ends.any(side => gaps_beside(world.house, doorway, side) == 0)
  }

  for number, hole in floor_plan.pieces.filter(piece => piece.kind == :hole) {
    var world = World(0, 0)
    meddle(edit world, teapot, :block(floor_plan.doorways.size + number))
    expect Side.all.all(side => gaps_beside(world.house, hole.area(), side) == 0)
  }
}
