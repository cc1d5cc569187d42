import test_tabs { open_tab, wait }
import ./tabs { brightness, color_on, look, open_house }

with test_tabs

test "the first screen has dark rooms, with walls, a rug and moonlight" {
  set_time_limit(120s)
  tab = open_house()
  look(tab)
  expect tab.is_visible("A Little Farther Each Time")

  (wall, boards) = (color_on(tab, 99.0, 85.0), color_on(tab, 62.0, 57.0))
  expect wall.b > boards.b + 20 and brightness(boards) < 120
  rug = color_on(tab, 52.0, 81.0)
  expect rug.r > rug.g + 10
  expect brightness(color_on(tab, 131.0, 12.5)) > brightness(color_on(tab, 153.0, 38.0)) + 60
}

test "the furniture stands where the floor plan has it" {
  set_time_limit(120s)
  tab = open_house()
  look(tab)
  (sofa, beside_sofa) = (color_on(tab, 16.0, 92.0), color_on(tab, 29.0, 92.0))
  expect sofa.b > sofa.r + 25 and brightness(sofa) > brightness(beside_sofa) + 60
  hat_brim = color_on(tab, 83.5, 76.6)
  expect hat_brim.r > hat_brim.b + 15
}

test "a browser without WebGPU is told so" {
  tab = open_tab("/")
  wait(1s)
  expect tab.is_visible("This page needs WebGPU.")
}
