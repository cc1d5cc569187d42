import ./helpers { house_with, live_until, mouse_from, number_of, stroll }

test "a portrait counts what the mouse knows, and how much of that has since changed" {
  var house = house_with([(:teapot, 10, 20), (:chair, 40, 35)])
  var mouse = mouse_from(house, :teapot)
  expect Portrait.of(mouse, house, false).doing == "Resting at home in the teapot."

  stroll(edit mouse, house, 0, 20)
  house.move(number_of(house, :chair), 20, 20)
  portrait = Portrait.of(mouse, house, false)
  expect (portrait.name, portrait.doing) == ("Thimble", "Pausing to sniff the air.")
  expect (portrait.knows, portrait.out_of_date, portrait.dares) == (20, 5, 3)
}

test "a portrait says that a mouse has lost its home, but only once it has found out" {
  var house = house_with([(:box, 10, 20), (:drum, 30, 30)])
  var mouse = mouse_from(house, :box)
  stroll(edit mouse, house, 0, 10)
  house.remove_box(mouse.home)
  live_until(edit mouse, house, :racing_home)
  expect Portrait.of(mouse, house, false).doing == "Racing home to the cardboard box."
  live_until(edit mouse, house, :lost)
  expect Portrait.of(mouse, house, false).doing
    == "It has lost its home. Lost, and sniffing for shelter."
  live_until(edit mouse, house, :resting)
  expect Portrait.of(mouse, house, false).doing == "Resting at home in the toy drum."
}
