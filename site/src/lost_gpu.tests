// The page when the browser has no GPU, or takes it away.
import test_tabs { BrowserTab, open_tab, wait }
import ./tabs { click_at, cross_section, figures, look, open_house }

with test_tabs

test "a browser without WebGPU is told so" {
  set_time_limit(5m)
  tab = open_tab("/")
  wait(1s)
  expect tab.is_visible("This page needs WebGPU.")
}

// A hidden tab has no frames, so the page may get none while the GPU is away.
type Outage = seen | gone_unseen | back_unseen | unseen | twice_unseen

fn replace_gpu(tab: BrowserTab, outage: Outage) {
  if outage is :gone_unseen | :unseen | :twice_unseen { tab.hide() }
  if outage == :twice_unseen {
    tab.lose_gpu(3s)
    wait(5s)
  }

  tab.lose_gpu(0s)
  wait(1s)
  if outage == :gone_unseen { tab.show() }
  if outage == :back_unseen { tab.hide() }
  tab.set_gpu_drawing(true)
  wait(1050ms)
  if outage is :back_unseen | :unseen | :twice_unseen { tab.show() }
  look(tab)
}

test "however the GPU comes and goes, the picture is as it was and the world goes on" {
  set_time_limit(20m)
  tab = open_house(is_paused: true)
  at_first = cross_section(tab)
  tab.click("Crumbs")
  for outage in Outage.all {
    replace_gpu(tab, outage)
    expect cross_section(tab) == at_first

    on_floor = figures(tab, ".ledger")[0]
    click_at(tab, 150.0, 62.0)
    wait(35ms)
    expect figures(tab, ".ledger")[0] == on_floor + 40
  }
}
