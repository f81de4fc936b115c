import test_tabs { css, open_tab }
import ./helpers {
  add_order, cutting_list, drag, open_small_lot, open_under_cie76, paste, places, set_limit, show,
  text_of, texts_of,
}

with test_tabs

test "the example in README.md runs as shown" {
  set_time_limit(120s)
  lines = """
    Roll,Length (m),L*,a*,b*
    R1,40,42.0,-4.5,-25.0
    R2,30,41.6,-4.5,-25.0
    R3,50,41.2,-4.5,-25.0
    R4,60,38.0,-4.5,-25.0
    R5,25,37.5,-4.5,-25.0
    R6,99,46.0,-4.5,-25.0
    """
  tab = open_under_cie76()
  expect tab.value("Tolerance ΔE") == "1.00"
  paste(tab, lines)
  tab.click("Add 6 rolls")
  expect texts_of(tab, ":is(.band, .pile) :is(h2, .size, .widest)") == [
    "Band A", "3 rolls · 120 m", "Widest pair ΔE 0.80",
    "Band B", "2 rolls · 85 m", "Widest pair ΔE 0.50",
    "Unmatched", "1 roll · 99 m",
  ]
  expect places(tab) == "R1 R2 R3 | R4 R5 / R6"
  expect text_of(tab, ".prospect").starts_with("Fits nowhere")

  show(tab, "Cutting plan")
  add_order(tab, "Coats", "40", "2.5")
  expect text_of(tab, ".outcome") == "Planned from band A"
  expect cutting_list(tab) == [
    "Order,Band,Roll,From (m),To (m),Note",
    "Coats,A,R1,0.00,40.00,",
    "Coats,A,R2,0.00,30.00,",
    "Coats,A,R3,0.00,30.00,",
  ]
}

test "every tab and dialog fits a phone" {
  tab = open_tab("/")
  tab.resize(360, 740)
  for screen in ["Cutting plan", "Shade map", "Rolls", "Board"] {
    show(tab, screen)
    expect not tab.overflows_horizontally(css("html"))
  }

  tab.click("R-119")
  expect not tab.overflows_horizontally(css("dialog"))
  tab.click("Close")
  paste(tab, "p 10 57 1 -9")
  expect not tab.overflows_horizontally(css("dialog"))
}

test "the page says so when it has no order, no better bands, no pair or no band" {
  set_time_limit(120s)
  tab = open_small_lot()
  expect text_of(tab, ".order-strip h2") == "No orders yet"
  tab.click("Propose bands")
  expect tab.is_visible("The bands are already as proposed.")
  drag(tab, "x", ".new-band")
  expect texts_of(tab, "#band-1 :is(.widest, .name)") == ["No pair yet", "x"]
  set_limit(tab, "0.10")
  expect tab.is_visible("There are no bands. Widen the tolerance, or drag a roll to New band.")
  show(tab, "Cutting plan")
  expect tab.is_visible("There's no band to cut from yet.")
}

test "the page survives being used at random" {
  set_time_limit(120s)
  open_tab("/").run_random_steps(80)
}
