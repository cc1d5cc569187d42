import ./furniture { Kind }

// The numbers of the plan's pieces, for the tests in other files. In a house that a test furnishes
// for itself, use `number_of` in helpers.tests.
pub const teapot = in_plan(:teapot)[0]
pub const drum = in_plan(:drum)[0]
pub const basket = in_plan(:basket)[0]
pub const hat = in_plan(:hat)[0]
pub const tea_table = in_plan(:tea_table)[0]
pub const sofa = in_plan(:sofa)[0]
pub const armchair = in_plan(:armchair)[0]
pub const bed = in_plan(:bed)[0]
pub const trunk = in_plan(:trunk)[0]

pub const chairs = in_plan(:chair)
pub const kitchen_chair = chairs[0]
pub const study_chair = chairs[4]

// The first is in the wall between the study and the bedroom. The second is between the study and
// the dining room, and has no mice at nightfall.
pub const busy_hole = in_plan(:hole)[1]
pub const empty_hole = in_plan(:hole)[3]

fn in_plan(kind: Kind) -> List<Size> {
  List.filled_by(pieces.size, number => Size(number)).filter(number => pieces[number].kind == kind)
}
