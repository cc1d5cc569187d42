// All that the pointers do to the view between the first going down and the last coming up. A pinch
// slides the house too, and seldom starts or ends with both fingers at once, so it takes the whole
// stroke to tell a pan from a zoom.
import shading { Vec2, vec2 }
import extra/gestures { Motion }

// How far a pinch may slide without being a pan, in pixels.
const pinch_slack: F32 = 40

// `alone` is how far one pointer has slid the house, and `together` how far two or more have.
// `growth` is how much they've zoomed it, and is none if there has only been one.
pub type Stroke { alone: Vec2, together: Vec2, growth: F64? }

pub fn Stroke.new() -> Stroke {
  Stroke { alone: Vec2.zero(), together: Vec2.zero(), growth: none }
}

pub fn Stroke.add(edit self, motion: Motion) {
  slide = vec2(F32(motion.dx), F32(motion.dy))
  if motion.pointer_count == 1 {
    @alone += slide
  } else {
    @together += slide
    @growth = (@growth else 1.0) * motion.scale
  }
}

// Two fingers that keep their distance are a drag, which is the only way to pan with Crumbs.
pub fn Stroke.is_pan(self) -> Bool {
  growth = @growth else return @alone != Vec2.zero()
  @alone.length() > pinch_slack or (0.87 < growth < 1.15 and @together.length() > pinch_slack)
}
