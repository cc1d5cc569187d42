// All that the pointer can do to the house, done by the keys alone.
import test_tabs { BrowserTab, css, wait }
import ./tabs { figures, open_house }

with test_tabs

fn tab_to_house(tab: BrowserTab) {
  for _ in 0..20 {
    if not tab.is_focused(css("canvas")) { tab.press("tab") }
  }

  expect tab.is_focused(css("canvas"))
}

test "crumbs can be dropped without a pointer" {
  set_time_limit(10m)
  tab = open_house(is_paused: true)
  on_floor = figures(tab, ".ledger")[0]
  tab.press("2")
  tab_to_house(tab)
  tab.press("enter")
  wait(35ms)
  expect figures(tab, ".ledger")[0] == on_floor + 40
}
