import test_tabs { css, open_tab }
import ../helpers { cards, open_small_lot, small_lot, text_of }

with test_tabs

test "a first paste takes the sample's place, and Undo brings it back" {
  tab = open_small_lot()
  expect cards(tab, ".bands") == "a b c d e" and cards(tab, ".pile") == "x"
  tab.click("Undo")
  expect tab.count(css(".roll")) == 30
}

test "the preview shows what was read and what wasn't" {
  tab = open_tab("/")
  tab.click("Paste rolls")
  expect tab.is_disabled("Add 0 rolls")
  tab.type("Rolls", "p,12.5,40,1,-2\nq,12,140,1,2")
  expect text_of(tab, "dialog tbody tr:has(.fabric)") == "p 12.50 40.00 1.00 -2.00 New"
  expect text_of(tab, ".problems li") == "Line 2: L* has to be from 0 to 100."
  tab.click("Add 1 roll")
  expect cards(tab, ".pile") == "p" and tab.count(css(".band")) == 0
}

test "a later paste adds to the board, and a known name is a new measurement" {
  tab = open_small_lot()
  tab.paste(css("h1"), "x 99 49.8 0 0\ny 10 59.9 0 0")
  expect text_of(tab, "dialog tbody td:last-child").starts_with("Measured again | New")
  tab.click("Add 2 rolls")
  expect cards(tab, "#band-0") == "a y b c" and cards(tab, "#band-1") == "d x e"
}

test "rolls can go to the pile, which says what they'd match" {
  tab = open_small_lot()
  tab.paste(css("h1"), "y 10 59.9 0 0\nz 10 55.5 0 0")
  tab.click("Add them to the unmatched pile")
  tab.click("Add 2 rolls")
  expect text_of(tab, ".prospect")
    == "Could start a band with z | Fits band A | Could start a band with x"
}

test "pasting the same rolls twice doesn't double them" {
  tab = open_small_lot()
  tab.paste(css("h1"), small_lot)
  tab.click("Add 6 rolls")
  expect tab.count(css(".roll")) == 6
}

test "closing the dialog changes nothing, and keeps what was typed" {
  tab = open_tab("/")
  tab.click("Paste rolls")
  tab.type("Rolls", "p,12.5,40")
  tab.press("escape")
  expect tab.is_disabled("Undo")
  tab.click("Paste rolls")
  expect tab.value("Rolls") == "p,12.5,40"
}

test "a file is read if it's text" {
  tab = open_tab("/")
  tab.add_file("lot.xlsx", "application/zip", [0xff, 0xfe, 0x80])
  tab.add_file("lot.csv", "text/csv", "p,12.5,40,1,-2".bytes)
  tab.click("Paste rolls")
  tab.drop_files(css(".source"), ["lot.xlsx"])
  expect tab.is_visible("That isn't a text file. Save it as CSV in UTF-8.")
  tab.drop_files(css(".source"), ["lot.csv"])
  expect tab.is_enabled("Add 1 roll")
}

test "a paste says which rolls it took out of an accepted band" {
  tab = open_small_lot()
  tab.click("Accept band A")
  tab.paste(css("h1"), "a 40 65 0 0\nb 30 59.7 0 0\ne 25 40 0 0")
  tab.click("Add 3 rolls")
  expect cards(tab, "#band-0") == "b c"
  expect tab.is_visible("1 roll left an accepted band, which it no longer matches: a.")
}

test "a paste that was begun over the sample doesn't replace what another tab has put there" {
  one = open_tab("/")
  one.paste(css("h1"), "z 5 30 0 0")
  other = open_small_lot()
  one.click("Add 1 roll")
  expect cards(other, ".shade-board") == "a b c d e x z"
}

test "a new board is started when that's chosen, and the choice isn't kept for the next paste" {
  tab = open_small_lot()
  tab.paste(css("h1"), "z 5 30 0 0")
  tab.click("Start a new board with them")
  tab.click("Add 1 roll")
  tab.paste(css("h1"), "y 5 20 0 0")
  tab.click("Add 1 roll")
  expect cards(tab, ".shade-board") == "z y"
}
