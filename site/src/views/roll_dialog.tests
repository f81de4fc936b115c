import test_tabs { css, open_tab, role }
import ../helpers { add_rolls, cards, open_small_lot, show, text_of, texts_of }

with test_tabs

test "a roll's dialog compares it with each band, and offers only the moves that are allowed" {
  tab = open_tab("/")
  tab.click("R-115")
  expect text_of(tab, "dialog hgroup p") == "43 m · Band D"
  expect texts_of(tab, ".fits li > :not(svg)") == [
    "Band A", "ΔE 2.18 from R-119", "Too far",
    "Band B", "ΔE 1.49 from R-116", "Too far",
    "Band C", "ΔE 0.64 from R-107", "Move to C",
    "Band D", "ΔE 1.00 from R-101", "It's here",
    "Band E", "ΔE 1.80 from R-124", "Too far",
  ]
  tab.click("Move to C")
  expect cards(tab, "#band-2") == "R-106 R-107 R-104 R-108 R-122 R-115"
}

test "among many bands, the five nearest are shown" {
  tab = open_tab("/")
  add_rolls(tab, List.filled_by(16, i => "r{i} 50 {70 - i / 2 * 5} 0 0").join("\n"))
  tab.click("r8")
  expect text_of(tab, ".fits strong") == "Band C | Band D | Band E | Band F | Band G"
}

test "a corrected length counts at once, and a reading that no longer matches leaves the band" {
  tab = open_small_lot()
  tab.click("b")
  tab.type("Length (m)", "31,25")
  tab.click("Save readings")
  expect text_of(tab, "#band-0 .size") == "3 rolls · 121.25 m"

  tab.click("b")
  tab.type("b*", "-1")
  tab.click("Save readings")
  expect cards(tab, "#band-0") == "a c" and cards(tab, ".pile") == "x b"
  expect tab.is_visible("b no longer matches its band, so it's now unmatched.")
}

test "a bad reading is explained, and is forgotten when the dialog closes" {
  tab = open_small_lot()
  tab.click("b")
  tab.type("L*", "")
  tab.click("Save readings")
  expect tab.texts(css("dialog [role=alert]")) == ["L* is missing."]
  tab.click("Close")
  tab.click("b")
  expect tab.value("L*") == "59.60"
}

test "a roll can be set aside, start a band, or be removed" {
  tab = open_small_lot()
  for (name, button) in [
    ("a", "Move to unmatched"), ("x", "Start a new band"), ("e", "Remove roll"),
  ] {
    tab.click(name)
    tab.click(button)
  }

  expect text_of(tab, ".band .size") == "2 rolls · 80 m | 1 roll · 99 m | 1 roll · 60 m"
  expect cards(tab, ".pile") == "a"
}

test "the table lists each roll with its place, and opens its dialog" {
  tab = open_small_lot()
  show(tab, "Rolls")
  expect texts_of(tab, "tbody tr:has(.fabric)")[2..] == [
    "c 50.00 59.20 0.00 0.00 Band A",
    "d 60.00 50.00 0.00 0.00 Band B",
    "e 25.00 49.50 0.00 0.00 Band B",
    "x 99.00 55.00 0.00 0.00 Unmatched",
  ]
  tab.click("x")
  expect tab.is_visible(role(:dialog, "x"))
}

test "the dialog closes for good if another tab removes its roll" {
  (one, other) = (open_tab("/"), open_tab("/"))
  one.click("R-115")
  other.click("R-115")
  expect one.count(css("dialog[open]")) == 1
  other.click("Remove roll")
  other.click("Undo")
  expect one.count(css("dialog[open]")) == 0 and one.is_visible("R-115")
}

test "correcting a roll's length leaves each of its readings as it was" {
  tab = open_tab("/")
  tab.click("R-119")
  tab.type("Length (m)", "90")
  tab.click("Save readings")
  expect text_of(tab, "#band-0 li:first-child :is(.name, .length, .readings)")
    == "R-119 | 90 m | 47.63 -4.56 -24.43"
}

test "a dialog that was left open doesn't take back another tab's correction" {
  (one, other) = (open_small_lot(), open_tab("/"))
  one.click("b")
  other.click("b")
  other.type("Length (m)", "5")
  other.click("Save readings")
  one.type("L*", "59.5")
  one.click("Save readings")
  expect text_of(other, "#band-0 li:nth-child(2) :is(.length, .readings)")
    == "5 m | 59.50 0.00 0.00"
}
