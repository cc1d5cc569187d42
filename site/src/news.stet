// What the page knows of the world. The world is too large to keep in a var, so the little that the
// views and handlers need is copied here.
import widgets/toasts
import ./crumbs { Tally }
import ./furniture { Piece }
import ./portrait { Portrait }
import ./world { World }

pub var pieces = Map<Size, Piece>()
pub var box_count = 0
pub var has_taken_box = false
pub var crumbs = Tally { on_floor: 0, carried: 0, hoarded: 0, eaten: 0, dropped: 0 }
pub var followed: Portrait? = none
var vacancies: List<Size> = []

pub fn gather(world: World) {
  announce_settlers(world)
  @followed = world.followed.map(
    number => Portrait.of(world.mice[number], world.house, world.crumbs.is_carried_by(number))
  )
  @box_count = world.house.box_count()
  @has_taken_box = world.last_taken is not none
  @crumbs = world.crumbs.tally()
  if @pieces != world.house.pieces { @pieces = world.house.pieces }
}

// It's news when a mouse makes its home in a refuge that stood empty.
fn announce_settlers(world: World) {
  for refuge in @vacancies {
    nest = world.nests.get(refuge) else continue
    if nest.residents == 0 { continue }
    settler = world.mice.first_where(mouse => mouse.home == refuge) else continue
    toasts.show(
      "{portrait.name_of(settler)} has moved into the empty {world.house.pieces[refuge].kind.label}."
    )
  }

  var empty = List<Size>()
  for refuge, nest in world.nests {
    if nest.residents == 0 { empty.push(refuge) }
  }

  if empty != @vacancies { @vacancies = empty }
}
