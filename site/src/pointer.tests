// What the pointer's buttons and drags do with each tool.
import test_tabs { css, wait }
import ./floor_plan { armchair }
import ./tabs { Shown, expect_piece, figures, open_house, point_at }

with test_tabs

test "a drag with Crumbs drops two at each move, and doesn't pan" {
  set_time_limit(10m)
  tab = open_house(is_paused: true)
  tab.click("Zoom in")
  tab.click("Crumbs")
  on_floor = figures(tab, ".ledger")[0]
  point_at(tab, 70.0, 80.0)
  tab.pointer_down()
  for move in 1..=5 { point_at(tab, 70.0 + F64(move) * 4.0, 80.0) }
  tab.pointer_up()
  wait(35ms)
  expect figures(tab, ".ledger")[0] == on_floor + 10
  expect_piece(tab, floor_plan.pieces[armchair], shown: Shown { left: 40.0, top: 25.0, scale: 2.0 })
}

test "a right-click does nothing with Crumbs, Follow or Box, where a click does something" {
  set_time_limit(10m)
  tab = open_house(is_paused: true)
  for (tool, sign) in [("Crumbs", ".ledger"), ("Follow", ".followed"), ("Box", ".boxes")] {
    tab.click(tool)
    before = tab.texts(css(sign))
    tab.right_click(css("canvas"))
    wait(35ms)
    expect tab.texts(css(sign)) == before
    tab.click(css("canvas"))
    wait(35ms)
    expect tab.texts(css(sign)) != before
  }
}
