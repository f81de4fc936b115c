// Letters get written on the rolls, so every part of the page has to agree on them.
import csv
import test_tabs { BrowserTab, open_blank_tab }
import ../helpers {
  add_order, add_rolls, cutting_list, drag, list_of_bands, open_small_lot, remove_roll, set_limit,
  show, text_of, texts_of,
}

with test_tabs

const columns = ".band :is(h2, .name)"

fn open_with_lighter_band() -> BrowserTab {
  tab = open_small_lot()
  tab.click("Accept band A")
  show(tab, "Cutting plan")
  add_order(tab, "Coats", "40", "2.5")
  show(tab, "Board")
  add_rolls(tab, "p 10 70 0 0\nq 10 70.2 0 0")
  tab
}

test "an accepted band keeps its letter when a lighter one comes, until it's reopened" {
  tab = open_with_lighter_band()
  tab.reload()
  expect text_of(tab, columns) == "Band B | q | p | Band A | a | b | c | Band C | d | e"
  drag(tab, "x", "#band-1")
  expect texts_of(tab, ".refusal :is(strong, p)")
    == ["x can't join band A", "The worst mismatch is x with a, at ΔE 5.00. The tolerance is 1.00."]
  tab.click("Reopen band A")
  expect text_of(tab, ".band h2") == "Band A | Band B | Band C"
  tab.click("Undo")
  expect text_of(tab, ".band h2") == "Band B | Band A | Band C"
}

fn cells_of(sheet: [Text]) -> List<List<Text>> { csv.rows(sheet[1..].join("\n"), ',') }

test "the plan and both downloads use the letter that a band has kept" {
  set_time_limit(120s)
  tab = open_with_lighter_band()
  show(tab, "Cutting plan")
  expect text_of(tab, ".outcome") == "Planned from band A"
  expect text_of(tab, ".cutting-plan :is(h3, .cuts)")
    == "Band B | Band A | Coats: a, b, c (0 m to 30 m) | Band C"

  expect cells_of(list_of_bands(tab)).map(row => "{row[0]} {row[2]}")
    == ["B q", "B p", "A a", "A b", "A c", "C d", "C e", "Unmatched x"]
  expect cells_of(cutting_list(tab)).map(row => "{row[1]} {row[2]}") == ["A a", "A b", "A c"]
}

// People have text like this in their browsers, so don't change it to suit the code.
const saved_without_letters = """
  \{"board":\{"tolerance":\{"formula":"cie76","limit":1.00},"bands":[
  \{"rolls":[\{"name":"a","length":40.00,"color":\{"l":60.00,"a":0.00,"b":0.00}},
  \{"name":"b","length":30.00,"color":\{"l":59.60,"a":0.00,"b":0.00}},
  \{"name":"c","length":50.00,"color":\{"l":59.20,"a":0.00,"b":0.00}}],"is_accepted":false},
  \{"rolls":[\{"name":"d","length":60.00,"color":\{"l":50.00,"a":0.00,"b":0.00}},
  \{"name":"e","length":25.00,"color":\{"l":49.50,"a":0.00,"b":0.00}}],"is_accepted":true}],
  "pile":[\{"name":"x","length":99.00,"color":\{"l":55.00,"a":0.00,"b":0.00}}]},"orders":[]}
  """

fn expect_b_to_outlast_a(tab: BrowserTab) {
  expect text_of(tab, ".band :is(h2, .badge)") == "Band A | Band B | Accepted"
  for name in ["a", "b", "c"] { remove_roll(tab, name) }

  expect text_of(tab, columns) == "Band B | d | e"
  add_rolls(tab, "y 10 30 0 0\nz 10 30.2 0 0")
  expect text_of(tab, columns) == "Band B | d | e | Band A | z | y"
}

test "an accepted band keeps its letter when a lighter one goes, and a darker one takes that" {
  set_time_limit(120s)
  tab = open_small_lot()
  tab.click("Accept band B")
  expect_b_to_outlast_a(tab)
}

test "a board that was saved without letters opens with those that it showed, and keeps them" {
  tab = open_blank_tab()
  tab.store(:local, "shade-bands", saved_without_letters)
  tab.visit("/")
  expect_b_to_outlast_a(tab)
}

test "the cards, the roll's dialog, the map, the table and a tolerance's refusal use it too" {
  tab = open_with_lighter_band()
  tab.click("b")
  tab.click("Move to unmatched")
  expect texts_of(tab, ".prospect").sorted()
    == ["Fits band A", "Fits nowhere. Nearest is A, at ΔE 5.00"]
  tab.click("b")
  expect text_of(tab, ".fits strong") == "Band B | Band A | Band C"
  tab.click("Move to A")
  set_limit(tab, "0.5")
  expect text_of(tab, ".refusal strong") == "Band A is accepted. Reopen it to use this tolerance"
  show(tab, "Shade map")
  expect text_of(tab, "#plot-a .letter") == "B | A | C"
  show(tab, "Rolls")
  expect text_of(tab, "tbody tr:has(.fabric) td:last-child")
    == "Band B | Band B | Band A | Band A | Band A | Band C | Band C | Unmatched"
}
