import test_tabs { css, open_tab }
import ./helpers { drag, open_small_lot, paste, set_limit, show, text_of, texts_of }

with test_tabs

test "every tab and dialog fits a phone" {
  tab = open_tab("/")
  tab.resize(360, 740)
  for screen in ["Cutting plan", "Shade map", "Rolls", "Board"] {
    show(tab, screen)
    expect not tab.overflows_horizontally(css("html"))
  }

  tab.click("R-119")
  expect not tab.overflows_horizontally(css("dialog"))
  tab.click("Close")
  paste(tab, "p 10 57 1 -9")
  expect not tab.overflows_horizontally(css("dialog"))
}

test "the page says so when it has no order, no better bands, no pair or no band" {
  set_time_limit(120s)
  tab = open_small_lot()
  expect text_of(tab, ".order-strip h2") == "No orders yet"
  tab.click("Propose bands")
  expect tab.is_visible("The bands are already as proposed.")
  drag(tab, "x", ".new-band")
  expect texts_of(tab, "#band-1 :is(.widest, .name)") == ["No pair yet", "x"]
  set_limit(tab, "0.10")
  expect tab.is_visible("There are no bands. Widen the tolerance, or drag a roll to New band.")
  show(tab, "Cutting plan")
  expect tab.is_visible("There's no band to cut from yet.")
}

test "the page survives being used at random" {
  set_time_limit(120s)
  open_tab("/").run_random_steps(80)
}
