// The page: it steps the world 60 times a second, and draws it on each frame.
import browser
import gpu
import graphics
import shading { Vec2 }
import extra/zoomable/buttons
import widgets/toasts
import widgets/tooltips
import ./camera { closest }
import ./commands
import ./draw/cloth { Cloth }
import ./draw/scene
import ./grasp
import ./keyboard { RingMarker }
import ./news
import ./orders
import ./panel { Panel }
import ./pointer
import ./tools
import ./viewpoint
import ./world { World }

const step_seconds = 1.0 / 60.0

var has_gpu: Bool? = none
var gpus_lost = 0

// A browser may take its GPU away, as after a long sleep, and then have none for a while.
task find_gpu {
  loop {
    @has_gpu = await gpu.start()
    if @has_gpu == true {
      await gpu.lost()
      @has_gpu = none
      @gpus_lost += 1
    }

    await sleep(2s)
  }
}

task play {
  run while viewpoint.canvas is some(canvas)

  var world = World.at_nightfall(), cloth: Cloth? = none, losses_seen = 0
  var last_frame = await Window.next_frame(), unspent = step_seconds / 4.0
  loop {
    now = await Window.next_frame()

    // A hidden tab gets no frames, so the gap is limited.
    seconds = min((now - last_frame) / 1000.0, 4.0 * step_seconds)
    last_frame = now

    // The cloth goes with the GPU, but the mice still know all that they did. Losses are counted
    // because one GPU can go and another come between two frames.
    if losses_seen != @gpus_lost { (cloth, losses_seen) = (none, @gpus_lost) }
    if @has_gpu == true {
      unspent = advance(edit world, unspent + seconds * commands.pace.speed)
      move_view()
      show(canvas, edit world, edit cloth, box_outline_at(now))
    }
  }
}

// Takes whole steps, and returns the seconds that are left over.
fn advance(edit world: World, seconds: F64) -> F64 {
  orders.carry_out_all(edit world)

  // Hurrying takes longer steps as well as more of them, to spare a slow computer.
  step = if commands.pace == :fast { step_seconds * 2.0 } else { step_seconds }
  var unspent = seconds
  while unspent >= step {
    world.step(F32(step))
    unspent -= step
  }

  news.gather(world)
  unspent
}

// The view doesn't go after a mouse while the viewer has a hand on the house.
fn move_view() {
  if news.followed is some(mouse) and not pointer.is_down and not grasp.is_holding {
    viewpoint.drift_toward(mouse.at)
  }

  keyboard.keep_ring_on_piece()
}

// The Box tool's outline is at the ring if that's shown, or else at the pointer. There's none where
// a click would be ignored.
fn box_outline_at(now: F64) -> Vec2? {
  if tools.chosen != :box or grasp.is_holding { return none }
  if keyboard.point_ringed() is some(at) { return at }
  hovered = try pointer.point_hovered()
  if orders.box_tool.would_ignore(hovered, now) { none } else { hovered }
}

fn show(canvas: HTMLCanvasElement, edit world: World, edit cloth: Cloth?, outline_at: Vec2?) {
  // The world gives out each strand once, so all that's taken has to be sewn.
  claim after World.take_all_strands() returned taken {
    any Cloth.new(strands) returned _ { identical(strands, taken) }
  }

  claim after World.take_new_strands() returned taken {
    any Cloth.sew(_, sewing) returned _ { identical(sewing, taken) }
  }

  graphics.resize_to_display(canvas)
  if cloth is none { cloth = Cloth(world.take_all_strands()) }
  if edit cloth is some(sewn) {
    sewn.sew(world.take_new_strands())
    scene.draw(canvas, world, sewn, viewpoint.camera().view(), outline_at)
  }
}

view Page() {
  <main class="dark" on.keydown={commands.press_key(event)}>
    <Panel/>
    <div class="stage">
      <canvas
        role="application"
        tabindex="0"
        aria-label="A dark house from above, where mice unwind colored threads in loops from their homes."
        style.cursor={pointer.cursor}
        on.mount={viewpoint.attach(element)}
        on.keydown={keyboard.press_key(event)}
        on.keyup={keyboard.release_key(event)}
        on.blur={keyboard.hide_ring()}
        on.pointerdown={
          keyboard.hide_ring()
          pointer.press(event)
        }
        on.pointermove={pointer.move(event)}
        on.pointerup={pointer.lift(event)}
        on.pointerleave={pointer.leave()}
        on.pointercancel={pointer.cancel(event)}
        on.wheel={pointer.turn_wheel(event)}
      ></canvas>
      <RingMarker/>
      <buttons.Buttons
        can_zoom_in={viewpoint.zoom.scale < closest}
        can_zoom_out={viewpoint.zoom.scale > 1.0}
        on.zoom={commands.zoom_by(value)}
      />
      if @has_gpu == false { <p role="alert">"This page needs WebGPU."</p> }
    </div>
    <toasts.ToastList/>
    <tooltips.Tooltips/>
  </main>
}
