// One frame's picture, from the floor upward.
import browser
import graphics { Frame }
import shading { Camera2d }
import ../world { World }
import ./light { Lighting }
import ./pieces
import ./rooms

pub fn draw(canvas: HTMLCanvasElement, world: World, view: Camera2d) {
  frame = Frame.new(canvas)
  lighting = Lighting { time: F32(world.time), pixel: view.size.y / F32(frame.height) }
  frame.render_to_screen(rooms.outdoors, (edit pass) => {
    pass.camera = view
    rooms.draw(edit pass, lighting)
    pieces.draw(edit pass, world, lighting)
  })
}
