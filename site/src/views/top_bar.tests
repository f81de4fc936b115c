import test_tabs { BrowserTab, css, open_tab }
import ../helpers { show }

with test_tabs

fn choose(tab: BrowserTab, item: Str) {
  tab.click("More")
  tab.click(item)
}

test "both lists can be downloaded" {
  tab = open_tab("/")
  choose(tab, "Download the bands")
  choose(tab, "Download the cutting list")
  expect tab.downloads().map(file => (file.name, Text(file.text().lines()[1]))) == [
    ("shade-bands.csv", `"A","1","R-119","93.50","47.63","-4.56","-24.43"`),
    ("cutting-list.csv", "Chore coats,A,R-119,0.00,93.50,"),
  ]
}

test "a cleared board says what to do, works on every tab, and comes back with Undo" {
  tab = open_tab("/")
  expect tab.is_visible("paste your own rolls")
  choose(tab, "Clear everything")
  expect tab.is_visible("There are no rolls on the board") and tab.count(css(".order-strip")) == 0
  expect not tab.is_visible("paste your own rolls")
  for screen in ["Cutting plan", "Shade map", "Rolls", "Board"] { show(tab, screen) }
  tab.click("Undo")
  expect tab.count(css(".roll")) == 30 and tab.count(css(".order-strip li")) == 6
}

test "the sample can be loaded again" {
  tab = open_tab("/")
  choose(tab, "Clear everything")
  tab.reload()
  tab.click("Try the sample")
  expect tab.count(css(".band")) == 5
}
