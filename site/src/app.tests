import shading { vec2 }
import test_tabs { BrowserTab, css }
import ./floor_plan { basket }
import ./grid
import ./portrait
import ./world { World }
import ./tabs {
  average_around, brightness, click_at, color_at, colors_near, figures, is_golden, drag, is_ginger,
  look, color_on, shows_mouse, shows_thread, lose_gpu, open_house, pass_time,
}

with test_tabs

// Each tab has to compile the shaders, which is slow in software, so these checks share one.
test "the first screen has rooms, furniture, blossoms and mice, and so does a new GPU's" {
  set_time_limit(10m)
  tab = open_house()
  expect tab.is_visible("A Little Farther Each Time")
  expect_rooms(tab)
  expect_furniture(tab)
  expect_blossoms(tab)
  expect_mice(tab)
  lose_gpu(tab)
  expect_blossoms(tab)
}

fn expect_rooms(tab: BrowserTab) {
  (wall, boards) = (color_on(tab, 99.0, 85.0), color_on(tab, 8.0, 80.0))
  expect wall.b > boards.b + 20 and brightness(boards) < 120
  rug = color_on(tab, 52.0, 81.0)
  expect rug.r > rug.g + 10
  moonlit = color_on(tab, 131.0, 12.5)
  expect brightness(moonlit) > brightness(color_on(tab, 153.0, 38.0)) + 60
}

fn expect_furniture(tab: BrowserTab) {
  (sofa, beside_sofa) = (color_on(tab, 16.0, 92.0), color_on(tab, 29.0, 92.0))
  expect sofa.b > sofa.r + 25 and brightness(sofa) > brightness(beside_sofa) + 60

  // The hole in the hat is black, in the middle of its bright blossom.
  expect brightness(color_on(tab, 83.2, 78.4)) < 60
}

fn expect_blossoms(tab: BrowserTab) {
  (orange, blue) = (average_around(tab, 27.0, 26.0, 3.5), average_around(tab, 27.0, 73.0, 3.5))
  expect orange.r > 110 and orange.r > orange.b + 40
  expect blue.b > 110 and blue.b > blue.r + 40
  expect brightness(average_around(tab, 27.0, 26.0, 16.0)) < 130
}

// The page's world is the same as this one, and a mouse that's sniffing stays put for a moment.
fn expect_mice(tab: BrowserTab) {
  still = World.at_nightfall().mice.filter(mouse => mouse.mood == :sniffing and mouse.wait > 0.4)
  expect still.size >= 10
  expect still[..10].all(mouse => shows_mouse(tab, mouse.body.at))
  expect not shows_mouse(tab, vec2(62, 80))
}

test "the kitten leaps from where she was asleep to where the viewer clicks" {
  set_time_limit(10m)
  tab = open_house()
  expect is_ginger(color_on(tab, 88.0, 57.0)) and not is_ginger(color_on(tab, 150.0, 62.0))
  tab.click("Kitten")
  click_at(tab, 150.0, 62.0)
  pass_time(tab, 2s)
  look(tab)
  expect is_ginger(color_on(tab, 150.0, 62.0)) and not is_ginger(color_on(tab, 88.0, 57.0))
}

test "the sofa follows the pointer that drags it" {
  set_time_limit(10m)
  tab = open_house()
  drag(tab, (16.0, 92.0), (18.0, 60.0))
  look(tab)
  (moved, left_behind) = (color_on(tab, 18.0, 60.0), color_on(tab, 16.0, 92.0))
  expect moved.b > moved.r + 25 and brightness(moved) > brightness(left_behind) + 60
}

test "dropped crumbs are seen on the floor, and then counted into a hoard" {
  set_time_limit(10m)
  tab = open_house()
  [on_floor, carried, hoarded, eaten] = figures(tab, ".ledger") else panic("there are four")
  tab.click("Crumbs")
  for _ in 0..5 { click_at(tab, 36.5, 26.5) }
  look(tab)
  expect is_golden(color_on(tab, 36.5, 26.5))
  expect tab.texts(css(".ledger h2")) == ["{on_floor + carried + hoarded + eaten + 200} crumbs"]
  expect figures(tab, ".ledger")[0] > on_floor + 190

  pass_time(tab, 15s)
  look(tab)
  later = figures(tab, ".ledger")
  expect tab.texts(css(".ledger h2")) == ["{later.sum()} crumbs"]
  expect tab.texts(css(".ledger dt")) == ["On the floor", "Carried", "Hoarded", "Eaten"]
  expect later[2] > 60 > later[1] > 0 and later[3] > eaten
  expect is_golden(color_on(tab, 27.0, 26.0)) and brightness(color_on(tab, 113.0, 9.0)) < 20
}

test "following a mouse shows its own thread and figures, and what it's wrong about" {
  set_time_limit(10m)
  world = World.at_nightfall()
  still = world.mice.filter(
    mouse => mouse.home == basket and mouse.mood == :sniffing and mouse.wait > 0.4
  )
  mouse = still.max_by(each => each.confidence) else panic("one of them is sniffing")
  chart = mouse.body.chart
  tab = open_house()
  other_blossom = brightness(average_around(tab, 27.0, 26.0, 3.5))
  tab.click("Follow")
  click_at(tab, F64(mouse.body.at.x), F64(mouse.body.at.y))
  look(tab)
  expect tab.texts(css(".followed h2")) == [portrait.name_of(mouse)]
  expect tab.texts(css(".followed p")) == ["Pausing to sniff the air."]
  dares = mouse.confidence.to_int_clamped(0, 99)
  expect figures(tab, ".followed") == [mouse.outings, dares, chart.stitches.size, 0]
  expect shows_thread(tab, mouse.strands()[chart.stitches.size / 2])
  expect brightness(average_around(tab, 27.0, 26.0, 3.5)) < other_blossom * 2 / 3

  tab.click("Move")
  drag(tab, (27.0, 73.0), (60.0, 88.0))
  look(tab)
  expect figures(tab, ".followed")[3] == chart.stitches.count((_, s) => s.ground == :refuge)
  expect colors_near(tab, grid.center_of(mouse.bed)).any(color => color.r > color.g + 60)

  tab.click("Stop following")
  look(tab)
  expect tab.count(css(".followed")) == 0
  expect brightness(average_around(tab, 27.0, 26.0, 3.5)) > other_blossom * 4 / 5
}

test "a followed mouse's route is marked in white" {
  set_time_limit(10m)
  racing = World.at_nightfall().mice.filter(mouse => mouse.mood == :racing_home)
  body = (racing.max_by(mouse => mouse.body.route.size - mouse.body.next) else panic("one is")).body
  tab = open_house()
  tab.click("Pause")
  tab.click("Follow")
  click_at(tab, F64(body.at.x), F64(body.at.y))
  look(tab)
  expect tab.has_text(css(".followed p"), "Racing home")
  for tile in body.route[body.next + 4..body.next + 8] {
    color = color_at(tab, grid.center_of(tile))
    expect min(color.r, min(color.g, color.b)) > 165
  }
}
