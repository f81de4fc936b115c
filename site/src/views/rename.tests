// Renaming a roll in its dialog.
import test_tabs { css, open_blank_tab, open_tab }
import ../helpers {
  add_rolls, cards, cutting_list, drag, list_of_bands, open_board, open_small_lot,
  open_three_orders, paste, places, rename, save_name, show, text_of, to_pile, told,
}

with test_tabs

// Some names put every cell of their line in quotes.
fn unquoted(lines: [Text]) -> List<Text> { lines.map(line => line.replace(`"`, "")) }

test "a new name is kept, and shows in both downloads and on every tab" {
  set_time_limit(120s)
  tab = open_board()
  rename(tab, "b", "R-204")
  tab.reload()
  expect places(tab) == "a R-204 c | d e / x"
  expect unquoted(cutting_list(tab))[1..] == [
    "Coats,A,a,0.00,40.00,",
    "Coats,A,R-204,0.00,30.00,",
    "Coats,A,c,0.00,30.00,",
    "Vests,B,d,0.00,60.00,",
    "Vests,B,e,0.00,20.00,",
    "Caps,A,c,30.00,45.00,",
  ]
  expect unquoted(list_of_bands(tab))[2] == "A,2,R-204,30.00,59.60,0.00,0.00"

  show(tab, "Cutting plan")
  expect text_of(tab, "#ribbon-0 .ribbon span") == "a | R-204 | c"
  show(tab, "Shade map")
  expect tab.count(css(`#plot-a [data-tip^="R-204, 30"]`)) == 1
  show(tab, "Rolls")
  expect text_of(tab, "tbody .link") == "a | R-204 | c | d | e | x"
}

test "a renamed roll's band stays accepted, and the rename is one step for Undo" {
  set_time_limit(120s)
  band_b = "#band-1 :is(h2, .badge, .name)"
  tab = open_board()
  tab.click("Accept band B")
  rename(tab, "e", "  E-2  ")
  expect text_of(tab, band_b) == "Band B | Accepted | d | E-2"
  drag(tab, "c", "#band-1")
  expect text_of(tab, ".refusal p").starts_with("The worst mismatch is c with E-2, at ΔE 9.70.")
  tab.click("Undo")
  expect text_of(tab, band_b) == "Band B | Accepted | d | e"
  tab.click("Redo")
  expect text_of(tab, band_b) == "Band B | Accepted | d | E-2"
}

test "changing only the capitals is a rename, and a save that changes nothing is no step" {
  set_time_limit(120s)
  tab = open_board()
  rename(tab, "x", "X")
  expect text_of(tab, ".pile :is(.name, .length)") == "X | 99 m"
  tab.click("X")
  tab.click("Save readings")
  tab.click("Undo")
  expect places(tab) == "a b c | d e / x"
}

test "a name that can't be used is explained, and nothing is saved" {
  set_time_limit(120s)
  tab = open_board()
  tab.reload()
  tab.click("a")
  tab.type("Length (m)", "45")
  for (typed, why) in [
    ("", "The name is missing."),
    ("Total", "A paste would take “Total” for a total, so it can't be a name."),
    ("   ", "The name is missing."),
    ("sum:", "A paste would take “sum:” for a total, so it can't be a name."),
    ("b", "Another roll is already called b."),
    ("X", "Another roll is already called x."),
  ] {
    save_name(tab, typed)
    expect tab.texts(css("dialog [role=alert]")) == [why]
  }

  tab.click("Close")
  expect text_of(tab, "#band-0 li:first-child :is(.name, .length)") == "a | 40 m"
  expect tab.is_disabled("Undo")
}

test "a new name and a reading that no longer matches are one step" {
  set_time_limit(120s)
  tab = open_board()
  tab.click("b")
  tab.type("L*", "57")
  save_name(tab, "b2")
  expect told(tab) == "b2 no longer matches its band, so it's now unmatched."
  expect places(tab) == "a c | d e / x b2"
  expect text_of(tab, ".order-strip li:first-child small") == "The longest band is 10 m short"
  tab.click("Undo")
  expect places(tab) == "a b c | d e / x"
  expect text_of(tab, "#band-0 li:nth-child(2) .readings") == "59.60 0.00 0.00"
}

test "a pasted line with the new name is a new measurement of that roll" {
  set_time_limit(120s)
  tab = open_board()
  rename(tab, "d", "D-17")
  add_rolls(tab, "D-17 58 50 0 0", choice: to_pile)
  expect places(tab) == "a b c | D-17 e / x" and text_of(tab, "#band-1 .length") == "58 m | 25 m"
  expect unquoted(cutting_list(tab)).filter(line => line.starts_with("Vests"))
    == ["Vests,B,D-17,0.00,58.00,", "Vests,B,e,0.00,22.00,"]
}

test "a new name that a spreadsheet would change is marked in the downloads, and pastes back" {
  set_time_limit(120s)
  tab = open_board()
  rename(tab, "a", "007")
  expect unquoted(cutting_list(tab))[1] == "Coats,A,'007,0.00,40.00,"
  bands = list_of_bands(tab)
  expect unquoted(bands)[1] == "A,1,'007,40.00,60.00,0.00,0.00"
  paste(tab, bands.join("\n"), choice: to_pile)
  expect tab.count(css(".problems")) == 0
  tab.click("Add 6 rolls")
  expect places(tab) == "007 b c | d e / x"
}

test "a held roll can be renamed, but not by a save that also changes its length" {
  set_time_limit(120s)
  tab = open_three_orders()
  tab.click("Release Coats")
  tab.reload()
  tab.click("b")
  tab.type("Length (m)", "31")
  save_name(tab, "")
  save_name(tab, "b2")
  expect tab.count(css("dialog .danger[role=alert]")) == 0
  expect told(tab) == "b can't be changed while Coats is released."
  expect cards(tab, "#band-0") == "a b c" and tab.is_disabled("Undo")
  tab.type("Length (m)", "30")
  tab.click("Save readings")
  tab.reload()
  expect text_of(tab, "#band-0 li:nth-child(2) :is(.name, .length, .holders)")
    == "b2 | 30 m | Held for Coats"
}

test "a saved roll that's called Sum keeps that name while its length is corrected" {
  tab = open_small_lot()
  saved = tab.stored(:local, "shade-bands") else panic("the lot has been saved")
  tab.store(:local, "shade-bands", saved.replace(`"x"`, `"Sum"`))
  tab.reload()
  tab.click("Sum")
  tab.type("Length (m)", "98")
  tab.click("Save readings")
  expect text_of(tab, ".pile :is(.name, .length)") == "Sum | 98 m"
}

test "a dialog that was left open closes when another tab renames its roll" {
  (one, other) = (open_small_lot(), open_tab("/"))
  one.click("b")
  one.type("Length (m)", "5")
  rename(other, "b", "b2")
  expect one.count(css("dialog[open]")) == 0 and places(one) == "a b2 c | d e / x"
}

test "a tab that missed a rename doesn't give that name to a second roll" {
  (tab, elsewhere) = (open_small_lot(), open_blank_tab(browser: "elsewhere"))
  elsewhere.store(:local, "shade-bands", tab.stored(:local, "shade-bands"))
  elsewhere.visit("/")
  rename(elsewhere, "a", "new")
  tab.store(:local, "shade-bands", elsewhere.stored(:local, "shade-bands"), is_heard: false)
  tab.click("b")
  save_name(tab, "new")
  expect told(tab).starts_with("Another tab had changed the board")
  tab.click("Save readings")
  expect tab.texts(css("dialog [role=alert]")) == ["Another roll is already called new."]
  expect places(tab) == "new b c | d e / x"
}

test "Enter saves a name, and Ctrl+Z then takes it back" {
  tab = open_small_lot()
  tab.click("b")
  tab.type("Name", "b2")
  tab.press_in("Name", "enter")
  expect places(tab) == "a b2 c | d e / x"
  tab.press("ctrl+z")
  expect places(tab) == "a b c | d e / x"
}

test "a long name stays on its card" {
  tab = open_tab("/")
  rename(tab, "R-119", "Indigo twill 2027 lot 14 roll 119-B")
  expect not tab.overflows_horizontally(css("#band-0 li:first-child .title"))
}
