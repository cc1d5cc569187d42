// One frame's picture, from the floor upward.
import browser
import graphics { Frame }
import shading { Camera2d, Vec2 }
import ../boxes
import ../world { World }
import ./cat
import ./cloth { Cloth }
import ./light { Lighting }
import ./memory
import ./mice
import ./morsels
import ./outline
import ./pieces
import ./rooms

// `outline_at` is where the Box tool's outline goes, if it has one.
pub fn draw(
  canvas: HTMLCanvasElement,
  world: World,
  cloth: Cloth,
  view: Camera2d,
  outline_at: Vec2?,
) {
  var frame = Frame.new(canvas)
  lighting = Lighting {
    time: F32(world.time % 3600.0),
    pixel: view.size.y / F32(frame.height),
    glow: cloth.glow(edit frame),
  }

  fallen = morsels.fallen(world)
  frame.render_to_screen(rooms.outdoors, (edit pass) => {
    pass.camera = view
    rooms.draw(edit pass, lighting)
    cloth.draw(edit pass, if world.followed is none { 1 } else { 0.12 }, lighting)
    morsels.draw(edit pass, fallen.in_the_open, lighting)
    mice.draw(edit pass, world, 0, world.mice.size, lighting)
    pieces.draw(edit pass, world, lighting)
    morsels.draw(edit pass, fallen.by_pieces, lighting)
    morsels.draw_hoards(edit pass, world, lighting)
    if world.followed is some(number) {
      memory.draw(edit pass, world.mice[number], world.house, lighting)
      mice.draw(edit pass, world, number, 1, lighting)
    }

    cat.draw(edit pass, world.kitten, lighting)
    if outline_at is some(at) {
      outline.draw(edit pass, boxes.intent_at(world.house, at), world.house, lighting)
    }
  })
}
