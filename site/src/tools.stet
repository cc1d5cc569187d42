// The tools, and what a click does with each.
import shading { Vec2 }
import ./orders
import ./viewpoint

pub table Tool | label: Str | key: Literal | hint: Str {
  hand         | "Move"     | "1"          | "Drag the furniture, or a whole home. The mice only find out by meeting it."
  crumbs       | "Crumbs"   | "2"          | "Click or drag to drop crumbs. Well-fed mice grow bolder."
  kitten       | "Kitten"   | "3"          | "Click to pounce. Each mouse bolts for the nearest refuge that it knows."
  follow       | "Follow"   | "4"          | "Click a mouse to see the house as it believes it to be. Then try the other tools."
  box          | "Box"      | "5"          | "Click to set down a box for the mice to find. Click a box to take it away."
}

pub var chosen = Tool.hand

pub fn choose(tool: Tool) { @chosen = tool }

// Enter and Space click too, but have no `click_time`. Move does nothing here, since it drags.
pub fn click(at: Vec2, click_time: F64? = none) {
  match @chosen {
    :hand => {}
    :crumbs => orders.give(:scatter(at, 40, 3.5))
    :follow => {
      orders.give(:follow(at))
      viewpoint.resume_following()
    }
    :kitten => orders.give(:pounce(at))
    :box => orders.give(:use_box(at, click_time))
  }
}
