import shading { vec2 }
import test_tabs { css, open_tab, wait }
import ./world { World }
import ./tabs {
  average_around, brightness, click_at, figures, is_golden, drag, is_ginger, look, color_on,
  shows_mouse, lose_gpu, open_house,
}

with test_tabs

test "the first screen has dark rooms, with walls, a rug and moonlight" {
  set_time_limit(120s)
  tab = open_house()
  expect tab.is_visible("A Little Farther Each Time")

  (wall, boards) = (color_on(tab, 99.0, 85.0), color_on(tab, 62.0, 57.0))
  expect wall.b > boards.b + 20 and brightness(boards) < 120
  rug = color_on(tab, 52.0, 81.0)
  expect rug.r > rug.g + 10
  expect brightness(color_on(tab, 131.0, 12.5)) > brightness(color_on(tab, 153.0, 38.0)) + 60
}

test "the furniture stands where the floor plan has it" {
  set_time_limit(120s)
  tab = open_house()
  (sofa, beside_sofa) = (color_on(tab, 16.0, 92.0), color_on(tab, 29.0, 92.0))
  expect sofa.b > sofa.r + 25 and brightness(sofa) > brightness(beside_sofa) + 60
  hat_brim = color_on(tab, 83.5, 76.6)
  expect hat_brim.r > hat_brim.b + 15
}

test "each nest has a blossom in its own color, and it comes back if the GPU is lost" {
  set_time_limit(120s)
  tab = open_house()
  for _ in 0..2 {
    (teapot, basket) = (average_around(tab, 27.0, 26.0, 3.5), average_around(tab, 27.0, 73.0, 3.5))
    expect teapot.r > 110 and teapot.r > teapot.b + 40
    expect basket.b > 110 and basket.b > basket.r + 40
    expect brightness(average_around(tab, 27.0, 26.0, 16.0)) < 130
    lose_gpu(tab)
  }
}

test "mice are drawn where they stand" {
  set_time_limit(120s)
  world = World.at_nightfall()
  still = world.mice.filter(mouse => mouse.mood == :sniffing and mouse.wait > 0.4)
  tab = open_house()
  expect still.size >= 10
  expect still[..10].all(mouse => shows_mouse(tab, mouse.body.at))
  expect not shows_mouse(tab, vec2(62, 80))
}

test "the kitten leaps from where she was asleep to where the viewer clicks" {
  set_time_limit(120s)
  tab = open_house()
  expect is_ginger(color_on(tab, 88.0, 57.0)) and not is_ginger(color_on(tab, 150.0, 62.0))
  tab.click("Kitten")
  click_at(tab, 150.0, 62.0)
  wait(2s)
  look(tab)
  expect is_ginger(color_on(tab, 150.0, 62.0)) and not is_ginger(color_on(tab, 88.0, 57.0))
}

test "the sofa follows the pointer that drags it" {
  set_time_limit(120s)
  tab = open_house()
  drag(tab, (16.0, 92.0), (18.0, 60.0))
  look(tab)
  (moved, left_behind) = (color_on(tab, 18.0, 60.0), color_on(tab, 16.0, 92.0))
  expect moved.b > moved.r + 25 and brightness(moved) > brightness(left_behind) + 60
}

test "dropped crumbs are seen on the floor, and then counted into a hoard" {
  set_time_limit(120s)
  tab = open_house()
  [on_floor, carried, hoarded, eaten] = figures(tab, ".ledger") else panic("there are four")
  tab.click("Crumbs")
  for _ in 0..5 { click_at(tab, 36.5, 26.5) }
  look(tab)
  expect is_golden(color_on(tab, 36.5, 26.5))
  expect tab.texts(css(".ledger h2")) == ["{on_floor + carried + hoarded + eaten + 200} crumbs"]
  expect figures(tab, ".ledger")[0] > on_floor + 190

  wait(15s)
  look(tab)
  later = figures(tab, ".ledger")
  expect tab.texts(css(".ledger h2")) == ["{later.sum()} crumbs"]
  expect tab.texts(css(".ledger dt")) == ["On the floor", "Carried", "Hoarded", "Eaten"]
  expect later[2] > 60 > later[1] > 0 and later[3] > eaten
  expect is_golden(color_on(tab, 27.0, 26.0)) and brightness(color_on(tab, 113.0, 9.0)) < 20
}

test "a browser without WebGPU is told so" {
  tab = open_tab("/")
  wait(1s)
  expect tab.is_visible("This page needs WebGPU.")
}
