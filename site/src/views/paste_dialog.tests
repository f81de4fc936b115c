import test_tabs { css, open_tab }
import ../helpers {
  add_order, add_rolls, as_new_board, cards, open_small_lot, open_under_cie76, paste, preview,
  problems, save_name, show, small_lot, text_of, texts_of, to_pile,
}

with test_tabs

test "a first paste takes the sample's place, and Undo brings it back" {
  tab = open_small_lot()
  expect cards(tab, ".bands") == "a b c d e" and cards(tab, ".pile") == "x"
  tab.click("Undo")
  expect tab.count(css(".roll")) == 30
}

test "the preview shows what was read and what wasn't" {
  tab = open_tab("/")
  tab.click("Paste rolls")
  expect tab.is_disabled("Add 0 rolls")
  tab.type("Rolls", "p,12.5,40,1,-2\nq,12,140,1,2")
  expect text_of(tab, "dialog tbody tr:has(.fabric)") == "p 12.50 40.00 1.00 -2.00 New"
  expect problems(tab) == ["Line 2: L* has to be from 0 to 100."]
  tab.click("Add 1 roll")
  expect cards(tab, ".pile") == "p" and tab.count(css(".band")) == 0
}

test "a later paste adds to the board, and a known name is a new measurement" {
  tab = open_small_lot()
  paste(tab, "x 99 49.8 0 0\ny 10 59.9 0 0")
  expect text_of(tab, "dialog tbody td:last-child").starts_with("Measured again | New")
  tab.click("Add 2 rolls")
  expect cards(tab, "#band-0") == "a y b c" and cards(tab, "#band-1") == "d x e"
}

test "rolls can go to the pile, which says what they'd match" {
  tab = open_small_lot()
  add_rolls(tab, "y 10 59.9 0 0\nz 10 55.5 0 0", choice: to_pile)
  expect text_of(tab, ".prospect")
    == "Could start a band with z | Fits band A | Could start a band with x"
}

test "pasting the same rolls twice doesn't double them" {
  tab = open_small_lot()
  add_rolls(tab, small_lot)
  expect tab.count(css(".roll")) == 6
}

test "closing the dialog changes nothing, and keeps what was typed" {
  tab = open_tab("/")
  tab.click("Paste rolls")
  tab.type("Rolls", "p,12.5,40")
  tab.press("escape")
  expect tab.is_disabled("Undo")
  tab.click("Paste rolls")
  expect tab.value("Rolls") == "p,12.5,40"
}

test "a file is read if it's text" {
  tab = open_tab("/")
  tab.add_file("lot.xlsx", "application/zip", [0xff, 0xfe, 0x80])
  tab.add_file("lot.csv", "text/csv", "p,12.5,40,1,-2".bytes)
  tab.click("Paste rolls")
  tab.drop_files(css(".source"), ["lot.xlsx"])
  expect tab.is_visible("That isn't a text file. Save it as CSV in UTF-8.")
  tab.drop_files(css(".source"), ["lot.csv"])
  expect tab.is_enabled("Add 1 roll")
}

test "a paste says which rolls it took out of an accepted band" {
  tab = open_small_lot()
  tab.click("Accept band A")
  add_rolls(tab, "a 40 65 0 0\nb 30 59.7 0 0\ne 25 40 0 0")
  expect cards(tab, "#band-0") == "b c"
  expect tab.is_visible("1 roll left an accepted band, which it no longer matches: a.")
}

test "a paste that was begun over the sample doesn't replace what another tab has put there" {
  one = open_tab("/")
  paste(one, "z 5 30 0 0")
  other = open_small_lot()
  one.click("Add 1 roll")
  expect cards(other, ".shade-board") == "a b c d e x z"
}

test "a new board is started when that's chosen, and the choice isn't kept for the next paste" {
  tab = open_small_lot()
  add_rolls(tab, "z 5 30 0 0", choice: as_new_board)
  add_rolls(tab, "y 5 20 0 0")
  expect cards(tab, ".shade-board") == "z y"
}

test "a name that differs only in capitals is left out, and the page says from which" {
  tab = open_small_lot()
  paste(tab, "A 35 60 0 0\nf 20 49.8 0 0\nF 20 49.8 0 0")
  third = "Line 3: F differs only in capitals from f, which is listed above."
  expect problems(tab)
    == ["Line 1: A differs only in capitals from a, which is on the board.", third]

  tab.click(as_new_board)
  expect problems(tab) == [third] and tab.is_enabled("Add 2 rolls")

  tab.click("Add them, and propose bands again")
  tab.click("Add 1 roll")
  expect cards(tab, ".shade-board") == "a b c d f e x"
  expect text_of(tab, "#band-0 .length") == "40 m | 30 m | 50 m"
}

test "a total isn't a roll, whether it's named so or has no name" {
  tab = open_tab("/")
  lines = """
    Roll,Length,L*,a*,b*
    R1,50,41,-3,-20
    R2,60,41.2,-3,-20
    TOTAL:,110,41.1,-3,-20
    ,110,41.1,-3,-20
    Total-7,30,41,-3,-20
    """
  paste(tab, lines)
  expect problems(tab) == [
    "Line 4: “TOTAL:” sums up other lines, and isn't a roll.",
    "Line 5: It has no name, though other rolls in this paste do.",
  ]
  tab.click("Add 3 rolls")
  expect tab.texts(css(".name")).sorted() == ["R1", "R2", "Total-7"]
  expect text_of(tab, ".band .size") == "3 rolls · 140 m"
}

test "nameless lines that are pasted twice don't double the meters" {
  tab = open_tab("/")
  add_rolls(tab, "40 60 0 0\n30 60.2 0 0")
  paste(tab, "40 60 0 0\n30 60.2 0 0\n30 60.4 0 0\n30 60.4 0 0")
  expect problems(tab) == [
    "Line 1: It has the same length and readings as Roll 1. A name would let it in.",
    "Line 2: It has the same length and readings as Roll 2. A name would let it in.",
  ]
  tab.click("Add 2 rolls")
  expect tab.texts(css(".name")).sorted() == ["Roll 1", "Roll 2", "Roll 3", "Roll 4"]
  expect text_of(tab, ".band .size") == "4 rolls · 130 m"
}

test "columns that count flaws don't put rolls of two colors in one band" {
  tab = open_under_cie76()
  paste(tab, "Roll,Length (m),A,B,L*,a*,b*\nR1,50,0,0,40,1,2\nR2,50,0,0,40,9,-20")
  expect problems(tab) == []
  tab.click("Add 2 rolls")
  expect text_of(tab, ".pile :is(.name, .readings)")
    == "R1 | 40.00 1.00 2.00 | R2 | 40.00 9.00 -20.00"
}

test "each heading of a paste has its own columns, and one that isn't understood stops it all" {
  tab = open_under_cie76()
  two_sheets = """
    Roll,Length,L*,a*,b*
    R1,50,40,1,2
    b*,a*,L*,Length,Tag
    2,1,40.2,60,R2
    Total,,,110,
    2,1,40.2,60,r1
    """
  paste(tab, two_sheets)
  expect texts_of(tab, "dialog tbody tr:has(.fabric)")
    == ["R1 50.00 40.00 1.00 2.00 New", "R2 60.00 40.20 1.00 2.00 New"]
  expect problems(tab) == [
    "Line 5: “Total” sums up other lines, and isn't a roll.",
    "Line 6: r1 differs only in capitals from R1, which is listed above.",
  ]
  tab.click("Cancel")

  // The first heading is refused too, but for a reason that comes later.
  expect preview(tab, "Roll,Length,A,B,L,a,b\nR1,50,0,0,40,1,2\nRoll,Length,L*,C*,h\nR2,50,40,1,2")
    == ["Line 3: The heading needs columns called Length (in meters), L*, a* and b*."]
}

test "a second sheet whose lines are numbered from 1 leaves the first one's rolls alone" {
  set_time_limit(120s)
  heading = "No.,Roll tag,Length,L*,a*,b*"
  tab = open_under_cie76()
  paste(tab, "{heading}\n1,T-88,50,40,1,2\n2,T-89,60,40.2,1,2")
  tab.click("Add 2 rolls")
  tab.click("Accept band A")
  paste(tab, "{heading}\n1,T-90,20,70,1,2\n2,T-91,30,70.2,1,2")
  tab.click("Add 2 rolls")
  expect text_of(tab, ".band :is(h2, .size, .name)")
    == "Band B | 2 rolls · 50 m | T-91 | T-90 | Band A | 2 rolls · 110 m | T-89 | T-88"
}

test "a sheet's totals and statistics aren't promised to an order" {
  set_time_limit(120s)
  sheet = """
    Lot,Roll,Length (m),L*,a*,b*
    L7,R1,50,40.0,1,2
    L7,R2,50,40.2,1,2
    Total,2,100,40.1,1,2
    L7 Total,2,100,40.1,1,2
    GRAND TOTAL :,2,100,40.1,1,2
    L7,Avg,50,40.1,1,2
    L7,Std Dev,0.01,0.14,0,0
    L7,Total-7,50,70,1,2
    """
  tab = open_under_cie76()
  paste(tab, sheet)
  expect problems(tab) == [
    "Line 4: “Total” sums up other lines, and isn't a roll.",
    "Line 5: “L7 Total” sums up other lines, and isn't a roll.",
    "Line 6: “GRAND TOTAL :” sums up other lines, and isn't a roll.",
    "Line 7: “Avg” sums up other lines, and isn't a roll.",
    "Line 8: “Std Dev” sums up other lines, and isn't a roll.",
  ]
  tab.click("Add 3 rolls")
  expect cards(tab, ".bands") == "R2 R1" and cards(tab, ".pile") == "Total-7"

  tab.click("R1")
  save_name(tab, "Grand Total")
  expect text_of(tab, "dialog [role=alert]")
    == "A paste would take “Grand Total” for a total, so it can't be a name."
  tab.click("Close")

  show(tab, "Cutting plan")
  add_order(tab, "Coats", "60", "2.5")
  expect text_of(tab, ".order .outcome") == "The longest band is 50 m short"
}
