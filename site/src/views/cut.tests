// Marking an order as cut, and the record that it leaves.
import test_tabs { BrowserTab, css }
import ../helpers {
  add_order, add_rolls, as_new_board, choose, cut, cutting_list, open_small_lot, open_three_orders,
  paste, preview, problems, record, rename, set_garments, show, slip, small_lot, text_of, to_pile,
}

with test_tabs

fn bands(tab: BrowserTab) -> Text {
  show(tab, "Board")
  text_of(tab, ".band :is(h2, .badge, .name, .length)")
}

test "a cut order's meters come off its rolls, and marks beyond them move down, until Undo" {
  set_time_limit(120s)
  band_b = "Band B | d | 60 m | e | 25 m"
  tab = open_three_orders()
  tab.click("Release Caps")
  cut(tab, "Coats")
  expect bands(tab) == "Band A | Accepted | c | 20 m | {band_b}"
  expect text_of(tab, ".order-strip h2") == "2 of 2 orders can be cut, each from one band"
  expect record(tab) == "Coats | 40 × 2.5 m = 100 m | Cut | 40 m of a, 30 m of b, 30 m of c"
  expect tab.count(css(".cut-orders button")) == 0 and text_of(tab, "[role=tab] .badge") == "2/2"
  expect slip(tab, "Caps")[1..] == ["Caps,A,c,0.00,15.00,Released"]
  expect cutting_list(tab)[1..]
    == ["Vests,B,d,0.00,60.00,", "Vests,B,e,0.00,20.00,", "Caps,A,c,0.00,15.00,Released"]

  tab.click("Undo")
  expect bands(tab) == "Band A | Accepted | a | 40 m | b | 30 m | c | 50 m | {band_b}"
  expect record(tab) == ""
  expect text_of(tab, "#ribbon-0 .released.cuts")
    == "Coats: a, b, c (0 m to 30 m) | Caps: c (30 m to 45 m)"

  coats_slip = slip(tab, "Coats")
  tab.click("Mark Caps as cut")
  expect slip(tab, "Coats") == coats_slip
  expect bands(tab) == "Band A | Accepted | a | 40 m | b | 30 m | c | 35 m | {band_b}"
}

test "a band that's cut to its end goes, and the record doesn't follow its letter" {
  set_time_limit(120s)
  vests = "Vests | 34 × 2.5 m = 85 m | Cut | 60 m of d, 25 m of e"
  tab = open_three_orders()
  tab.click("Edit Vests")
  tab.type(css("dialog [inputmode=numeric]"), "34")
  tab.type(css("dialog [inputmode=decimal]"), "2.5")
  tab.click("Save")
  cut(tab, "Vests")
  expect bands(tab) == "Band A | a | 40 m | b | 30 m | c | 50 m" and record(tab) == vests

  add_rolls(tab, "y 10 70 0 0\nz 10 70.2 0 0")
  tab.reload()
  expect bands(tab) == "Band A | z | 10 m | y | 10 m | Band B | a | 40 m | b | 30 m | c | 50 m"
  expect record(tab) == vests
}

test "the board says so when every order has been cut" {
  tab = open_small_lot()
  show(tab, "Cutting plan")
  add_order(tab, "Coats", "40", "2.5")
  cut(tab, "Coats")
  show(tab, "Board")
  expect text_of(tab, ".order-strip h2") == "No orders are left to cut"
}

test "the record adds up two pieces of one roll" {
  set_time_limit(120s)
  tab = open_three_orders()
  tab.click("Release Caps")
  set_garments(tab, "Coats", "42")
  cut(tab, "Coats")
  expect text_of(tab, ".used") == "40 m of a, 30 m of b, 35 m of c"
}

// Nothing is left but the record.
fn open_all_cut() -> BrowserTab {
  tab = open_three_orders()
  choose(tab, "Clear everything")
  add_rolls(tab, "a 40 60 0 0\nb 30 59.6 0 0")
  add_order(tab, "Coats", "28", "2.5")
  cut(tab, "Coats")
  tab
}

test "the sample and clearing everything each empty the record, even if nothing else is left" {
  set_time_limit(120s)
  tab = open_all_cut()
  for item in ["Load the sample", "Clear everything"] {
    expect record(tab).starts_with("Coats")
    choose(tab, item)
    expect record(tab) == ""
    tab.click("Undo")
  }
}

test "cut fabric stays gone when the lab's sheet is pasted again, until a new board is started" {
  set_time_limit(120s)
  tab = open_three_orders()
  cut(tab, "Coats")
  tab.reload()
  paste(tab, small_lot, choice: to_pile)
  expect problems(tab) == [
    "Line 1: a has been cut for Coats.",
    "Line 2: b has been cut for Coats.",
    "Line 3: c has been cut for Coats, and has only 20 m left.",
  ]
  tab.click("Add 3 rolls")
  expect text_of(tab, ".roll :is(.name, .length)") == "c | 20 m | d | 60 m | e | 25 m | x | 99 m"

  paste(tab, "A 5 60 0 0\nc 18 59.2 0 0")
  expect problems(tab) == ["Line 1: A has been cut for Coats."]
  tab.click("Add 1 roll")
  expect text_of(tab, "#band-0 .length") == "18 m"
  tab.click("c")
  tab.type("Length (m)", "22")
  tab.click("Save readings")
  expect text_of(tab, "#band-0 .length") == "22 m"

  paste(tab, small_lot, choice: as_new_board)
  expect tab.count(css(".problems")) == 0
  tab.click("Add 6 rolls")
  expect record(tab) == ""
  expect text_of(tab, ".order :is(strong, .outcome)")
    == "Vests | Planned from band B | Caps | Planned from band A"
}

test "a line gets one report, with every reason that it can't change its roll" {
  set_time_limit(120s)
  heading = "No.,Length,L*,a*,b*"
  tab = open_three_orders()
  tab.click("Release Caps")
  cut(tab, "Coats")
  show(tab, "Board")
  rename(tab, "c", "7")
  reasons = [
    "7 may only count the lines, and would change the roll of that name.",
    "If it's that roll, head the column Roll.",
    "7 has been cut for Coats, and has only 20 m left.",
    "7 is held for Caps, so it can't be changed.",
  ]
  expect preview(tab, "{heading}\n7,50,59.2,0,0") == ["Line 2: {reasons.join(" ")}"]
  expect preview(tab, "{heading}\n7,20,59.2,0,0") == ["7 Measured again"]
}

test "a paste doesn't start a new board unasked when every roll has been cut" {
  set_time_limit(120s)
  tab = open_all_cut()
  paste(tab, small_lot)
  expect problems(tab) == ["Line 1: a has been cut for Coats.", "Line 2: b has been cut for Coats."]
  expect tab.is_visible(as_new_board)
  tab.click("Add 4 rolls")
  expect record(tab).starts_with("Coats")
}
