import test_tabs { css, open_tab, wait }
import ../helpers {
  add_order, cards, choose, cutting_list, list_of_bands, open_small_lot, show, text_of,
}

with test_tabs

test "both lists can be downloaded" {
  tab = open_tab("/")
  expect list_of_bands(tab)[1] == `"A","1","R-119","93.50","47.63","-4.56","-24.43"`
  expect cutting_list(tab)[1] == "Chore coats,A,R-119,0.00,93.50,"
  expect tab.downloads().map(file => file.name) == ["shade-bands.csv", "cutting-list.csv"]
}

test "the cutting list that's downloaded is the plan that's on the screen" {
  tab = open_small_lot()
  show(tab, "Cutting plan")
  add_order(tab, "Coats", "36", "2.5")
  add_order(tab, "Shirts", "20", "1.25")
  add_order(tab, "Caps", "130", "0.5")
  add_order(tab, "Tents", "10", "9")
  expect text_of(tab, ".cuts")
    == "Coats: a, b, c (0 m to 20 m) | Shirts: c (20 m to 45 m) | Caps: d, e (0 m to 5 m)"

  expect cutting_list(tab)[1..] == [
    "Coats,A,a,0.00,40.00,",
    "Coats,A,b,0.00,30.00,",
    "Coats,A,c,0.00,20.00,",
    "Shirts,A,c,20.00,45.00,",
    "Caps,B,d,0.00,60.00,",
    "Caps,B,e,0.00,5.00,",
    "Tents,,,,,No room was found beside the orders above it",
  ]
}

test "each download of the cutting list says that it replaces every earlier one" {
  notice = "This cutting list replaces every earlier list, which mustn't be cut from."
  tab = open_small_lot()
  show(tab, "Cutting plan")
  add_order(tab, "Coats", "40", "2.5")
  choose(tab, "Download the bands")
  for count in 1..=2 {
    expect not tab.is_visible(notice)
    expect cutting_list(tab) == [
      "Order,Band,Roll,From (m),To (m),Note",
      "Coats,A,a,0.00,40.00,",
      "Coats,A,b,0.00,30.00,",
      "Coats,A,c,0.00,30.00,",
    ]
    expect tab.is_visible(notice) and tab.downloads().size == count + 1
    wait(20s)
  }
}

test "a cleared board says what to do, works on every tab, and comes back with Undo" {
  tab = open_tab("/")
  expect tab.is_visible("paste your own rolls")
  choose(tab, "Clear everything")
  expect tab.is_visible("There are no rolls on the board") and tab.count(css(".order-strip")) == 0
  expect not tab.is_visible("paste your own rolls")
  for screen in ["Cutting plan", "Shade map", "Rolls", "Board"] { show(tab, screen) }
  tab.click("Undo")
  expect tab.count(css(".roll")) == 30 and tab.count(css(".order-strip li")) == 6
}

test "the sample can be loaded again" {
  tab = open_tab("/")
  choose(tab, "Clear everything")
  tab.reload()
  tab.click("Try the sample")
  expect tab.count(css(".band")) == 5
}

test "the menu's sample takes the place of a board, until Ctrl+Z" {
  tab = open_small_lot()
  choose(tab, "Load the sample")
  expect tab.count(css(".roll")) == 30
  tab.press("ctrl+z")
  expect cards(tab, ".shade-board") == "a b c d e x"
}

test "trying the sample says that Undo brings back the orders that it replaced" {
  tab = open_tab("/")
  choose(tab, "Clear everything")
  show(tab, "Cutting plan")
  add_order(tab, "Caps", "5", "1")
  show(tab, "Board")
  tab.click("Try the sample")
  expect tab.is_visible("This is the sample. Undo brings back what you had.")
  tab.click("Undo")
  expect text_of(tab, ".order-strip strong") == "Caps, 5 m"
}
