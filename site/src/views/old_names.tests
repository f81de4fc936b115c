// What a paste, and a roll's dialog, make of a name that a roll once had.
import test_tabs { css }
import ../helpers {
  add_rolls, as_new_board, cards, cut, open_board, open_three_orders, open_under_cie76, paste,
  places, preview, problems, record, remove_roll, rename, save_name, show, small_lot, text_of,
}

with test_tabs

test "the lab's old sheet doesn't bring a renamed roll in again, until it starts a new board" {
  set_time_limit(120s)
  tab = open_board()
  rename(tab, "d", "D-17")
  rename(tab, "D-17", "D-18")
  tab.reload()
  paste(tab, "{small_lot}\nd-17 60 50 0 0")
  expect problems(tab) == ["Line 4: d is now called D-18.", "Line 7: d-17 is now called D-18."]
  tab.click("Add 5 rolls")
  expect places(tab) == "a b c | D-18 e / x" and text_of(tab, "#band-1 .size") == "2 rolls · 85 m"

  paste(tab, small_lot, choice: as_new_board)
  expect tab.count(css(".problems")) == 0
  tab.click("Add 6 rolls")
  expect places(tab) == "a b c | d e / x"
}

test "an old name can be handed to another roll, and is free once its roll is removed" {
  set_time_limit(120s)
  tab = open_board()
  rename(tab, "d", "D-17")
  rename(tab, "x", "d")
  add_rolls(tab, "d 98 55 0 0")
  expect text_of(tab, ".pile :is(.name, .length)") == "d | 98 m"
  expect text_of(tab, "#band-1 :is(.name, .length)") == "D-17 | 60 m | e | 25 m"

  rename(tab, "e", "E-2")
  remove_roll(tab, "E-2")
  add_rolls(tab, "e 25 49.5 0 0")
  expect places(tab) == "a b c | D-17 e / d"
}

test "Undo and Redo take a roll's earlier names with them" {
  set_time_limit(120s)
  lines = "d 60 50 0 0\nD-17 60 50 0 0\nD-18 60 50 0 0"
  tab = open_board()
  rename(tab, "d", "D-17")
  rename(tab, "D-17", "D-18")
  tab.click("Undo")
  expect preview(tab, lines) == ["Line 1: d is now called D-17.", "D-17 Measured again", "D-18 New"]
  tab.click("Redo")
  expect preview(tab, lines)
    == ["Line 1: d is now called D-18.", "Line 2: D-17 is now called D-18.", "D-18 Measured again"]
}

test "a name that two rolls have had is traced to each, for as long as it's on the board" {
  set_time_limit(120s)
  tab = open_board()
  rename(tab, "d", "D-17")
  rename(tab, "x", "d")
  rename(tab, "d", "X-1")
  tab.reload()
  expect preview(tab, "d 60 50 0 0") == ["Line 1: d is now called D-17. d is now called X-1."]
  remove_roll(tab, "D-17")
  expect preview(tab, "d 60 50 0 0\nD-17 60 50 0 0") == ["Line 1: d is now called X-1.", "D-17 New"]
}

test "a nameless roll isn't given a name that another has given up" {
  set_time_limit(120s)
  tab = open_under_cie76()
  add_rolls(tab, "50 40 0 0\n60 40.2 0 0")
  rename(tab, "Roll 1", "T-1")
  tab.reload()
  expect preview(tab, "50 40 0 0\n70 40.4 0 0")
    == ["Line 1: It has the same length and readings as T-1. A name would let it in.", "Roll 3 New"]
}

test "cut fabric doesn't come back under a name that its roll had before the cut" {
  set_time_limit(120s)
  tab = open_three_orders()
  tab.click("Release Coats")
  show(tab, "Board")
  rename(tab, "a", "A-1")
  rename(tab, "A-1", "A-2")
  show(tab, "Cutting plan")
  tab.click("Mark Coats as cut")
  tab.reload()
  paste(tab, "a 40 60 0 0\nA-1 40 60 0 0\nA-2 40 60 0 0")
  expect problems(tab) == [
    "Line 1: a was renamed to A-2, which has been cut.",
    "Line 2: A-1 was renamed to A-2, which has been cut.",
    "Line 3: A-2 has been cut for Coats.",
  ]
  expect tab.is_disabled("Add 0 rolls")
  tab.click("Cancel")
  expect text_of(tab, "#band-0 :is(.name, .length)") == "c | 20 m"
}

test "cut fabric stays gone after its roll is renamed, and the record has the new name" {
  set_time_limit(120s)
  tab = open_three_orders()
  cut(tab, "Coats")
  tab.reload()
  tab.click("c")
  save_name(tab, "a")
  expect text_of(tab, "dialog [role=alert]") == "Another roll called a has been cut for Coats."
  save_name(tab, "c2")
  tab.reload()
  expect record(tab).ends_with("40 m of a, 30 m of b, 30 m of c2")

  paste(tab, "c 50 59.2 0 0\nc2 50 59.2 0 0")
  expect problems(tab) == [
    "Line 1: c has been cut for Coats. c is now called c2.",
    "Line 2: c2 has been cut for Coats, and has only 20 m left.",
  ]
}

test "a cut roll's first and last names are kept from other rolls, but not the one in between" {
  set_time_limit(120s)
  tab = open_three_orders()
  cut(tab, "Coats")
  show(tab, "Board")
  rename(tab, "c", "c2")
  rename(tab, "c2", "c3")
  remove_roll(tab, "c3")
  tab.reload()
  expect record(tab).ends_with("| 40 m of a, 30 m of b, 30 m of c3")
  expect preview(tab, "c 50 59.2 0 0\nc2 50 59.2 0 0\nc3 20 59.2 0 0") == [
    "Line 1: c has been cut for Coats.",
    "Line 2: c2 was renamed to c3, which has been cut.",
    "Line 3: c3 has been cut for Coats.",
  ]

  show(tab, "Board")
  tab.click("d")
  for name in ["C", "C3"] {
    save_name(tab, name)
    expect text_of(tab, "dialog [role=alert]")
      == "Another roll called {name} has been cut for Coats."
  }

  save_name(tab, "c2")
  expect cards(tab, ".bands") == "c2 e"
}
