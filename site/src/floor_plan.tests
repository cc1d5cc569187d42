import ./furniture { Kind }

// The numbers of the plan's pieces, for the tests in other files. In a house that a test furnishes
// for itself, use `number_of` in helpers.tests.
pub const teapot = numbers_of(:teapot)[0]
pub const drum = numbers_of(:drum)[0]
pub const basket = numbers_of(:basket)[0]
pub const hat = numbers_of(:hat)[0]
pub const tea_table = numbers_of(:tea_table)[0]
pub const sofa = numbers_of(:sofa)[0]
pub const armchair = numbers_of(:armchair)[0]
pub const bed = numbers_of(:bed)[0]
pub const trunk = numbers_of(:trunk)[0]

pub const chairs = numbers_of(:chair)
pub const kitchen_chair = chairs[0]
pub const study_chair = chairs[4]

// The first is in the wall between the study and the bedroom. The second is between the study and
// the dining room, and has no mice at nightfall.
pub const busy_hole = numbers_of(:hole)[1]
pub const empty_hole = numbers_of(:hole)[3]

fn numbers_of(kind: Kind) -> List<Size> {
  List.filled_by(pieces.size, number => Size(number)).filter(number => pieces[number].kind == kind)
}
