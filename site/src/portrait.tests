import ./helpers { house_with, stroll }

test "a portrait counts what the mouse knows, and how much of that has since changed" {
  var house = house_with([(:teapot, 10, 20), (:chair, 40, 35)])
  var mouse = Mouse(house, 0, 1)
  expect Portrait.of(mouse, house, false).doing == "Resting at home in the teapot."

  stroll(edit mouse, house, 0, 20)
  house.move(1, 20, 20)
  portrait = Portrait.of(mouse, house, false)
  expect (portrait.name, portrait.doing) == ("Thimble", "Pausing to sniff the air.")
  expect (portrait.knows, portrait.out_of_date, portrait.dares) == (20, 5, 3)
}
