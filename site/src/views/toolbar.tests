import test_tabs { BrowserTab, css, open_blank_tab, open_tab, wait }
import ../helpers { cards, drag, open_small_lot, set_limit, text_of, texts_of }

with test_tabs

test "a wide tolerance makes one band, and a tight one makes none" {
  tab = open_tab("/")
  set_limit(tab, "10")
  expect text_of(tab, ".size") == "30 rolls · 1,977.5 m | 0 rolls · 0 m"
  tab.type("Tolerance slider", "0.1")
  tab.press("tab")
  expect text_of(tab, ".size") == "30 rolls · 1,977.5 m" and tab.value("Tolerance ΔE") == "0.10"
}

test "a tolerance that's out of range or isn't a number changes nothing" {
  tab = open_tab("/")
  for limit in ["0", "10.01", "wide", ""] { set_limit(tab, limit) }
  expect tab.count(css(".band")) == 5 and tab.is_disabled("Undo")
}

test "the board follows the slider, and a slide is one step for Undo" {
  tab = open_tab("/")
  width = tab.bounding_box("Tolerance slider").width
  tab.point_at("Tolerance slider", width * 0.6, 5.0)
  tab.pointer_down()
  tab.point_at("Tolerance slider", width, 5.0)
  expect tab.count(css(".band")) < 4 and tab.is_disabled("Undo")
  tab.pointer_up()
  expect tab.value("Tolerance ΔE") == "3.00"
  tab.click("Undo")
  expect tab.value("Tolerance ΔE") == "1.00" and tab.is_disabled("Undo")
}

test "going back to the same tolerance keeps the moves that were made by hand" {
  tab = open_tab("/")
  drag(tab, "R-123", "#band-1")
  set_limit(tab, "1")
  tab.fire_event("Tolerance slider", "change")
  expect cards(tab, "#band-1").starts_with("R-123")
}

test "an accepted band is kept, and a tolerance that would break it is refused" {
  tab = open_tab("/")
  tab.click("Accept band B")
  set_limit(tab, "0.58")
  expect texts_of(tab, ".refusal :is(strong, p)") == [
    "Band B is accepted. Reopen it to use this tolerance",
    "The worst mismatch is R-116 with R-128, at ΔE 0.59. The tolerance is 0.58.",
  ]
  expect tab.value("Tolerance ΔE") == "1.00"

  set_limit(tab, "10")
  expect cards(tab, "#band-0") == "R-116 R-105 R-120 R-128 R-113"
  tab.click("Reopen band B")
  tab.click("Propose bands")
  expect tab.count(css(".band")) == 1
}

test "another formula gives other distances" {
  tab = open_tab("/")
  set_limit(tab, "10")
  tab.type("Formula", "CIE76")

  // R-119 and R-117 differ by 8.77, 0.16 and 1.02.
  expect text_of(tab, ".widest") == "Widest pair ΔE 8.84"
}

test "Smooth mends an order that was spoiled by hand, and says so if it can't do better" {
  tab = open_tab("/")
  drag(tab, "R-120", "#band-1")
  expect cards(tab, "#band-1") == "R-120 R-116 R-105 R-128 R-113"
  tab.click("Smooth band B")
  expect cards(tab, "#band-1") == "R-116 R-105 R-120 R-128 R-113"
  expect not tab.is_visible("No smoother order was found.")
  tab.click("Smooth band B")
  expect tab.is_visible("No smoother order was found.")
}

test "swatches show their true color once magnifying is off" {
  tab = open_tab("/")
  swatch = css("#band-0 li:first-child .swatch")
  magnified = tab.attribute(swatch, "style")
  tab.click(css(".magnify input"))
  expect tab.attribute(swatch, "style") != magnified
  expect text_of(tab, ".magnify") == "Magnify differences"
}

// Holds the slider at this fraction of its width, without letting go.
fn slide_to(tab: BrowserTab, fraction: F64) {
  width = tab.bounding_box("Tolerance slider").width
  tab.point_at("Tolerance slider", width * 0.6, 5.0)
  tab.pointer_down()
  tab.point_at("Tolerance slider", width * fraction, 5.0)
}

// At 0.10 there are no bands, so a plan that lagged behind would cut from bands that aren't there.
test "the orders follow the slider too" {
  tab = open_tab("/")
  slide_to(tab, 0.0)
  expect tab.count(css(".band")) == 0
  expect text_of(tab, ".order-strip h2") == "0 of 6 orders can be cut, each from one band"
}

test "sliding past what an accepted band allows leaves the board and the tolerance as they were" {
  tab = open_tab("/")
  tab.click("Accept band D")
  before = cards(tab, ".shade-board")
  slide_to(tab, 0.0)
  expect cards(tab, ".shade-board") == before
  tab.pointer_up()
  expect text_of(tab, ".refusal strong") == "Band D is accepted. Reopen it to use this tolerance"
  expect cards(tab, ".shade-board") == before and tab.value("Tolerance ΔE") == "1.00"
}

test "proposing again, and clearing the board, keep the tolerance and the formula" {
  tab = open_small_lot()
  set_limit(tab, "0.45")
  drag(tab, "x", ".new-band")
  tab.click("Propose bands")
  expect cards(tab, ".bands") == "b c"
  tab.click("More")
  tab.click("Clear everything")
  expect tab.value("Tolerance ΔE") == "0.45" and tab.value("Formula") == "cie76"
}

test "Smooth reorders the band that it's under, and no other" {
  tab = open_tab("/")
  drag(tab, "R-120", "#band-1")
  drag(tab, "R-104", "#band-2")
  tab.click("Smooth band C")
  expect cards(tab, "#band-1") == "R-120 R-116 R-105 R-128 R-113"
  expect cards(tab, "#band-2") == "R-106 R-107 R-104 R-108 R-122"
}

// Drags the thumb from one limit to another, by way of 2.50, and lets go.
fn slide(tab: BrowserTab, from: F64, to: F64) {
  track = tab.bounding_box("Tolerance slider").width - 16.0
  for step, limit in [from, 2.5, to] {
    tab.point_at("Tolerance slider", 8.0 + track * (limit - 0.1) / 2.9, 5.0)
    if step == 0 { tab.pointer_down() }
  }

  tab.pointer_up()
  wait(100ms)
}

// The slider moves in steps of 0.05, so its thumb shows 0.58 at 0.60.
test "a slider that's let go where it started leaves a typed tolerance showing" {
  tab = open_tab("/")
  set_limit(tab, "0.58")
  slide(tab, 0.6, 0.6)
  expect tab.value("Tolerance ΔE") == "0.58" and tab.count(css(".band")) == 7
}

test "once the slider is let go, what shows is what's saved" {
  set_time_limit(120s)
  tab = open_tab("/")
  for (typed, thumb) in [("1", 1.0), ("0.58", 0.6), ("1.42", 1.4)] {
    for to in [thumb, 0.8] {
      set_limit(tab, typed)
      slide(tab, thumb, to)
      shown = (tab.value("Tolerance ΔE"), text_of(tab, ".shade-board :is(h2, .name)"))
      tab.reload()
      expect shown == (tab.value("Tolerance ΔE"), text_of(tab, ".shade-board :is(h2, .name)"))
      expect shown.0.to_float() == if to == thumb { typed.to_float() } else { to }
    }
  }
}

test "a slide by a finger is saved too" {
  tab = open_blank_tab()
  tab.add_touch_screen()
  tab.visit("/")
  width = tab.bounding_box("Tolerance slider").width
  tab.finger_down("Tolerance slider", width * 0.33, 5.0)
  for fraction in [0.6, 0.8, 1.0] { tab.finger_move("Tolerance slider", width * fraction, 5.0) }
  tab.finger_up()
  wait(100ms)
  tab.reload()
  expect tab.value("Tolerance ΔE") == "3.00"
}
