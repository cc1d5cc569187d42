// The ring and the camera, while a viewer does things to the view at random.
import shading { vec2 }
import extra/zoomable/zoom { Zoom }
import ./grid { Side, Tile }

type Pixels = Int where 200 <= it <= 2400
type Percent = Int where 0 <= it <= 100
type Slide = Int where -400 <= it <= 400
type Presses = Int where 1 <= it <= 25

table Zooming | scale: F64 {
  far_in      | 6.0
  closer      | 2.0
  notch_in    | 1.35
  notch_out   | 0.74
  farther     | 0.5
  all_out     | 0.0
}

type Change =
  | follow(Tile)
  | zoom(Zooming, Percent, Percent)
  | drag(Slide, Slide)
  | resize(Pixels, Pixels)
  | arrow(Side, is_shifted: Bool, Presses)
  | enter

// In tiles.
const slack: F32 = 0.002

// While the ring holds a piece, `spot` is where it was seen to be left by the last Enter or arrow,
// and `held_at` is where the page would keep it.
data Viewer {
  camera: Camera = Camera(800.0, 500.0, zoom: Zoom(scale: 2.0)),
  ring: Ring = Ring(),
  spot: Vec2? = none,
  held_at: Vec2? = none,
}

fn Viewer.steer(edit self, motion: Motion) { @camera = @camera.after(motion) }

fn Viewer.make(edit self, change: Change) {
  match change {
    :follow(_) | :drag(_, _) if @spot is not none => {}
    :follow(tile) => for _ in 0..100 { @camera = @camera.drifted_toward(grid.center_of(tile)) }
    :zoom(zooming, across, down) => @steer(Motion {
      x: @camera.width * F64(across) / 100.0,
      y: @camera.height * F64(down) / 100.0,
      scale: zooming.scale,
    })
    :drag(dx, dy) => @drag(F64(dx), F64(dy))
    :resize(width, height) => @camera = Camera(F64(width), F64(height), zoom: @camera.zoom)
    :arrow(side, is_shifted, presses) => for _ in 0..presses {
      @press_arrow(side, if is_shifted { 8 } else { 1 })
    }
    :enter => @press_enter()
  }

  if @held_at is some(held_at) { @steer(@ring.stay_on(held_at, @camera)) }
  expect 0.0 < @ring.across < 1.0 and 0.0 < @ring.down < 1.0
  if @spot is some(spot) {
    expect (@ring.point_in_house(@camera) - spot).length() < slack
  }

  // Each way, the house fills the canvas or is in the middle of it.
  view = @camera.view()
  spare = grid.size - view.size
  expect is_part_of(view.top_left - spare.min(Vec2.zero()) / 2, spare.max(Vec2.zero()))
}

// Whether a move goes the way that was asked, and no farther.
fn is_part_of(moved: Vec2, asked: Vec2) -> Bool {
  moved == moved.max(asked.min(Vec2.zero()) - slack).min(asked.max(Vec2.zero()) + slack)
}

fn Viewer.drag(edit self, dx: F64, dy: F64) {
  before = @camera.view()
  asked = vec2(F32(dx / @camera.width), F32(dy / @camera.height)) * before.size
  @steer(Motion { x: @camera.width / 2.0, y: @camera.height / 2.0, dx, dy })
  expect is_part_of(before.top_left - @camera.view().top_left, asked)
}

// A piece could be anywhere within the outer walls.
fn Viewer.press_enter(edit self) {
  at = @ring.point_in_house(@camera)
  @spot = if @spot is none and 3 <= at.x < 157 and 3 <= at.y < 97 { at } else { none }
  @held_at = @spot
}

fn Viewer.press_arrow(edit self, side: Side, tiles: Int) {
  (columns, rows) = match side {
    :east => (tiles, 0)
    :south => (0, tiles)
    :west => (-tiles, 0)
    :north => (0, -tiles)
  }

  (from, corner) = (@ring.point_in_house(@camera), @camera.view().top_left)
  asked = vec2(F32(columns), F32(rows))
  step = if @held_at is some(held_at) { step_with_piece(held_at, asked) } else { asked }
  @held_at = @held_at.map(held_at => held_at + step)
  @steer(@ring.move_by(step, @camera))
  moved = @ring.point_in_house(@camera) - from
  expect is_part_of(moved, asked) and is_part_of(@camera.view().top_left - corner, asked)

  // It only stops short in the outer walls or beyond them.
  goal = from + asked
  if 2.1 < goal.x < 157.9 and 2.1 < goal.y < 97.9 { expect (moved - asked).length() < slack }

  // A piece stands on whole tiles, so part of a step could shift it by none or by two.
  if @spot is not none {
    expect (moved - moved.map(shading.round)).length() < slack
    @spot = from + moved
  }
}

test "whatever the view has done, the ring and the house move only as they're asked" (
  changes: List<Change>,
) {
  var viewer = Viewer {}
  for change in changes { viewer.make(change) }
}

test "the view stays on the house when the window changes its shape" {
  var viewer = Viewer {}
  for change in [Change.drag(400, 0), :resize(1400, 500), :arrow(:west, false, 1)] {
    viewer.make(change)
  }
}
