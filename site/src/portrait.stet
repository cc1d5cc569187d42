// What the page says about the mouse that the viewer is following.
import shading { Vec2 }
import ./furniture { Kind }
import ./house { House }
import ./mouse { Mouse }

const names: List<Text> = [
  "Pip", "Thimble", "Clover", "Button", "Sorrel", "Wick", "Nutmeg", "Bobbin", "Tansy", "Mote",
  "Fennel", "Tuppence", "Hazel", "Smudge", "Barley", "Quill", "Poppy", "Lint", "Juniper", "Tack",
  "Damson", "Whisper", "Rye", "Marigold", "Snippet", "Cobweb", "Acorn", "Velvet", "Burr", "Teasel",
  "Currant", "Flax", "Minnow", "Parsley", "Soot", "Linnet", "Caraway",
]

// `out_of_date` counts the tiles that it knows which have changed since it last met them.
pub data Portrait {
  name: Text,
  doing: Text,
  at: Vec2,
  outings: Int,
  dares: Int,
  knows: Int,
  out_of_date: Int,
}

pub fn name_of(mouse: Mouse) -> Text { names[Int(mouse.tag) % names.size] }

pub fn Portrait.of(mouse: Mouse, house: House, has_crumb: Bool) -> Portrait {
  chart = mouse.body.chart
  Portrait {
    name: name_of(mouse),
    doing: (if mouse.has_lost_home() { "It has lost its home. " } else { "" })
      + doing(mouse, house, has_crumb),
    at: mouse.body.at,
    outings: mouse.outings,
    dares: mouse.confidence.to_int_clamped(0, 9999),
    knows: chart.stitches.size,
    out_of_date: chart.stitches.count((tile, _) => chart.is_wrong_about(house, tile)),
  }
}

// Only a box can have left the house.
fn label_of(refuge: Size, house: House) -> Text {
  (house.pieces.get(refuge)?.kind else Kind.box).label
}

fn doing(mouse: Mouse, house: House, has_crumb: Bool) -> Text {
  (home, shelter) = (label_of(mouse.home, house), label_of(mouse.shelter, house))
  outpost = label_of(mouse.outpost()?.refuge else mouse.home, house)
  if mouse.is_exploring_from_outpost() { return "Exploring from its outpost, the {outpost}." }
  match mouse.mood {
    :resting if mouse.shelter == mouse.home => "Resting at home in the {home}."
    :resting => "Lying low in the {shelter}."
    :exploring if mouse.outing.lure is not none => "Following the smell of a crumb."
    :exploring if mouse.outing.leg != :outward => "Looping back to the {home}."
    :exploring if mouse.outing.is_by_wall() => "Creeping along a wall."
    :exploring => "Venturing out from the {home}."
    :sniffing => "Pausing to sniff the air."
    :fetching => "Going back for more crumbs."
    :bound_for_outpost => "Bound for its outpost, the {outpost}."
    :racing_home if has_crumb => "Racing home with a crumb."
    :racing_home => "Racing home to the {home}."
    :frozen => "Frozen with fright."
    :fleeing => "Bolting for the nearest known refuge."
    :lost => "Lost, and sniffing for shelter."
  }
}
