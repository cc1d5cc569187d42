// The page: it steps the world 60 times a second, and draws it on each frame.
import browser
import gpu
import graphics
import ./camera { Camera }
import ./controls
import ./draw/cloth { Cloth }
import ./draw/scene
import ./news
import ./orders
import ./panel { Panel }
import ./world { World }

const step_seconds = 1.0 / 60.0

var screen: HTMLCanvasElement? = none
var has_gpu: Bool? = none

// A browser may take its GPU away, as after a long sleep, and then have none for a while.
task find_gpu {
  loop {
    @has_gpu = await gpu.start()
    if @has_gpu == true {
      await gpu.lost()
      @has_gpu = none
    }

    await sleep(2s)
  }
}

task play {
  run while @screen is some(canvas)

  var world = World.at_nightfall(), cloth: Cloth? = none
  var last_frame = await Window.next_frame(), unspent = step_seconds / 4.0
  loop {
    now = await Window.next_frame()

    // Steps are all the same length. A hidden tab gets no frames, so the gap is limited.
    unspent = min(unspent + (now - last_frame) / 1000.0, 4.25 * step_seconds)
    last_frame = now

    // The cloth goes with the GPU, but the mice still know all that they did.
    if @has_gpu != true {
      cloth = none
      continue
    }

    for order in controls.take_orders() { orders.carry_out(edit world, order) }
    while unspent >= step_seconds {
      world.step(F32(step_seconds))
      unspent -= step_seconds
    }

    news.gather(world)
    graphics.resize_to_display(canvas)
    camera = Camera {
      zoom: controls.zoom,
      width: F64(canvas.client_width),
      height: F64(canvas.client_height),
    }

    if cloth is none { cloth = Cloth(world.take_all_strands()) }
    if cloth is some(sewn) {
      sewn.sew(world.take_new_strands())
      scene.draw(canvas, world, sewn, camera.view())
    }
  }
}

view Page() {
  <main>
    <Panel/>
    <div class="stage">
      <canvas
        role="img"
        aria-label="A dark house from above, where mice unwind colored threads in loops from their homes."
        style.cursor={controls.cursor}
        on.mount={@screen = element}
        on.pointerdown={controls.press(event)}
        on.pointermove={controls.move(event)}
        on.pointerup={controls.lift(event)}
        on.pointercancel={controls.cancel(event)}
        on.wheel={controls.turn_wheel(event)}
      ></canvas>
      if @has_gpu == false { <p role="alert">"This page needs WebGPU."</p> }
    </div>
  </main>
}
