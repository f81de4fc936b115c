import test_tabs { css, open_tab }
import ./helpers { paste, show }

with test_tabs

test "every tab and dialog fits a phone" {
  tab = open_tab("/")
  tab.resize(360, 740)
  for screen in ["Cutting plan", "Shade map", "Rolls", "Board"] {
    show(tab, screen)
    expect not tab.overflows_horizontally(css("html"))
  }

  tab.click("R-119")
  expect not tab.overflows_horizontally(css("dialog"))
  tab.click("Close")
  paste(tab, "p 10 57 1 -9")
  expect not tab.overflows_horizontally(css("dialog"))
}

test "the page survives being used at random" {
  set_time_limit(120s)
  open_tab("/").run_random_steps(80)
}
