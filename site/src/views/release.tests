// Releasing an order to the cutting room, and taking it back.
import test_tabs { BrowserTab, css, open_tab }
import ../helpers {
  add_order, add_rolls, as_new_board, cards, choose, cutting_list, downloaded, drag,
  open_three_orders, paste, problems, remove_roll, set_garments, show, slip, text_of, texts_of,
  to_pile, told,
}

with test_tabs

const heading = "Order,Band,Roll,From (m),To (m),Note"

const coats_slip: List<Text> = [
  heading,
  "Coats,A,a,0.00,40.00,Released",
  "Coats,A,b,0.00,30.00,Released",
  "Coats,A,c,0.00,30.00,Released",
]

// After a reload there's nothing to undo.
fn open_with_coats_released() -> BrowserTab {
  tab = open_three_orders()
  tab.click("Release Coats")
  tab.reload()
  tab
}

test "a released order keeps its slip, whatever orders and rolls come after it" {
  set_time_limit(120s)
  tab = open_three_orders()
  tab.click("Release Coats")
  expect slip(tab, "Coats") == coats_slip and told(tab) == ""
  expect tab.downloads()[0].name == "slip-Coats.csv"

  add_order(tab, "Capes", "44", "2.5")
  tab.press_in("Move Capes", "space")
  for key in ["up", "up", "up", "space"] { tab.press(key) }
  expect texts_of(tab, ".order :is(strong, .outcome)") == [
    "Capes", "The longest band is 25 m short",
    "Coats", "Released from band A",
    "Vests", "Planned from band B",
    "Caps", "Planned from band A",
  ]
  expect tab.is_visible("Release Vests") and not tab.is_visible("Release Capes")

  add_rolls(tab, "p 200 70 0 0\nq 10 70.2 0 0")
  expect text_of(tab, "li:first-child .outcome") == "Planned from band B"
  expect slip(tab, "Coats") == coats_slip
  tab.reload()
  expect text_of(tab, ".band :is(h2, .badge, .name)")
    == "Band B | q | p | Band A | Accepted | a | b | c | Band C | d | e"
  expect text_of(tab, ".order-strip .released :is(strong, small)")
    == "Coats, 100 m | Released from band A"
  show(tab, "Cutting plan")
  expect slip(tab, "Coats") == coats_slip
  expect cutting_list(tab).filter(line => line.ends_with("Released")) == coats_slip[1..]
}

fn expect_refusal(tab: BrowserTab, refused: Str) {
  expect told(tab) == "{refused} while Coats is released." and tab.is_disabled("Undo")
}

test "a held roll can be reordered, but can't be dragged out of its band" {
  set_time_limit(120s)
  tab = open_with_coats_released()
  for to in [".pile", ".new-band"] {
    drag(tab, "c", to)
    expect_refusal(tab, "c can't leave its band")
  }

  drag(tab, "c", "#band-1")
  expect texts_of(tab, ".refusal :is(strong, p)") == [
    "c is held for Coats, and can't join band B",
    "The worst mismatch is c with e, at ΔE 9.70. The tolerance is 1.00.",
  ]
  expect cards(tab, "#band-0") == "a b c" and tab.is_disabled("Undo")

  drag(tab, "c", "#band-0")
  expect cards(tab, "#band-0") == "c a b"
  show(tab, "Cutting plan")
  expect text_of(tab, "#ribbon-0 .cuts") == "Coats: a, b, c (0 m to 30 m) | Caps: c (30 m to 45 m)"
  expect slip(tab, "Coats") == coats_slip
}

test "a held roll can't be removed or changed, nor its band reopened" {
  set_time_limit(120s)
  tab = open_with_coats_released()
  before = tab.stored(:local, "shade-bands")
  remove_roll(tab, "a")
  expect_refusal(tab, "a can't be removed")
  for (field, typed) in [("Length (m)", "31"), ("L*", "59.5")] {
    tab.click("b")
    tab.type(field, typed)
    tab.click("Save readings")
    expect told(tab) == "b can't be changed while Coats is released."
    tab.click("Close")
  }

  tab.click("Reopen band A")
  expect_refusal(tab, "Band A can't be reopened")
  expect tab.stored(:local, "shade-bands") == before
}

test "a released order can't be edited, removed or cleared away" {
  set_time_limit(120s)
  tab = open_with_coats_released()
  before = tab.stored(:local, "shade-bands")
  show(tab, "Cutting plan")
  tab.click("Edit Coats")
  expect_refusal(tab, "The order can't be edited")
  tab.click("Remove Coats")
  expect_refusal(tab, "The order can't be removed")
  choose(tab, "Load the sample")
  expect_refusal(tab, "The sample can't be loaded")
  choose(tab, "Clear everything")
  expect_refusal(tab, "The board can't be cleared")

  add_rolls(tab, "z 5 30 0 0", choice: as_new_board)
  expect told(tab) == "A new board can't be started while Coats is released."
  tab.click("Cancel")
  expect tab.stored(:local, "shade-bands") == before and tab.is_disabled("Undo")
}

test "an order that another tab releases can't be saved from a dialog that was open" {
  set_time_limit(120s)
  (one, other) = (open_three_orders(), open_tab("/"))
  one.click("Edit Coats")
  show(other, "Cutting plan")
  other.click("Release Coats")
  one.type(css("dialog [inputmode=numeric]"), "12")
  one.click("Save")
  expect told(one) == "The order can't be edited while Coats is released."
  expect slip(other, "Coats") == coats_slip
}

test "an order that's taken back goes around the piece that another still holds" {
  set_time_limit(120s)
  tab = open_three_orders()
  for step in ["Release Caps", "Release Coats", "Take back Coats"] { tab.click(step) }
  caps_slip: List<Text> = [heading, "Caps,A,c,30.00,45.00,Released"]
  set_garments(tab, "Coats", "42")
  expect text_of(tab, "li:first-child .outcome") == "Planned from band A"
  expect cutting_list(tab).filter(line => line.starts_with("Coats")) == [
    "Coats,A,a,0.00,40.00,",
    "Coats,A,b,0.00,30.00,",
    "Coats,A,c,0.00,30.00,",
    "Coats,A,c,45.00,50.00,",
  ]
  expect slip(tab, "Caps") == caps_slip

  set_garments(tab, "Coats", "43")
  expect text_of(tab, "li:first-child .outcome") == "The longest band is 2.5 m short"
  expect slip(tab, "Caps") == caps_slip
  show(tab, "Board")
  tab.click("Reopen band A")
  expect tab.is_visible("Band A can't be reopened while Caps is released.")
}

test "a pasted line that would change a held roll is left out, and other rolls come and go" {
  set_time_limit(120s)
  tab = open_with_coats_released()
  paste(tab, "a 40 60 0 0\nb 28 59.6 0 0\nf 20 59.5 0 0", choice: to_pile)
  expect problems(tab) == ["Line 2: b is held for Coats, so it can't be changed."]
  tab.click("Add 2 rolls")
  expect text_of(tab, "#band-0 .length") == "40 m | 30 m | 50 m" and cards(tab, ".pile") == "x f"
  drag(tab, "f", "#band-0")
  expect cards(tab, "#band-0") == "f a b c"
  tab.click("Smooth band A")
  expect cards(tab, "#band-0") == "a b f c"
  drag(tab, "f", ".pile")
  expect cards(tab, "#band-0") == "a b c" and told(tab) == ""
}

test "Release keeps the focus, and a second press only downloads the slip" {
  set_time_limit(120s)
  tab = open_three_orders()
  tab.press_in("Release Coats", "enter")
  tab.press("enter")
  expect downloaded(tab) == coats_slip
}
