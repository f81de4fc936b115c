import test_tabs { BrowserTab, css, open_tab, wait }
import ../helpers {
  add_rolls, cards, carry, cutting_list, drag, let_go, open_small_lot, open_three_orders,
  open_under_cie76, places, show, text_of, texts_of, told,
}

with test_tabs

test "the sample's bands are shown with their sizes, spreads and steps" {
  tab = open_tab("/")
  expect cards(tab, "#band-0") == "R-119 R-127 R-129 R-118 R-102 R-123"
  expect text_of(tab, ".band .size")
    == "6 rolls · 424.5 m | 5 rolls · 330 m | 5 rolls · 300 m | 7 rolls · 467 m | 4 rolls · 269 m"
  expect text_of(tab, "#band-1 .widest") == "Widest pair ΔE 0.59"
  expect text_of(tab, "#band-1 .step") == "0.50 | 0.18 | 0.28 | 0.33"
  expect text_of(tab, "#band-0 li:first-child :is(.length, .readings)")
    == "93.5 m | 47.63 -4.56 -24.43"
}

test "the pile says which rolls fit nowhere, and how near they come" {
  tab = open_tab("/")
  expect cards(tab, ".pile") == "R-125 R-130 R-117"
  expect text_of(tab, ".pile .size") == "3 rolls · 187 m"
  expect texts_of(tab, ".prospect") == [
    "Fits nowhere. Nearest is C, at ΔE 1.82",
    "Fits nowhere. Nearest is D, at ΔE 2.16",
    "Fits nowhere. Nearest is E, at ΔE 1.59",
  ]
}

test "a roll is dragged to another band, to the pile, and to a band of its own" {
  tab = open_tab("/")
  drag(tab, "R-123", "#band-1")
  expect cards(tab, "#band-1") == "R-123 R-116 R-105 R-120 R-128 R-113"
  expect text_of(tab, "#band-0 .size") == "5 rolls · 361 m"

  drag(tab, "R-115", ".pile")
  expect text_of(tab, ".pile li:first-child .prospect") == "Fits band C"

  drag(tab, "R-125", ".new-band")
  expect cards(tab, "#band-1") == "R-125" and tab.count(css(".band")) == 6
}

test "a card lands where it's dropped in the column" {
  tab = open_tab("/")
  carry(tab, "R-123", "#band-1 .cards")
  tab.point_at(css("#band-1 .cards"), 80.0, 135.0)
  wait(500ms)
  tab.pointer_up()
  expect cards(tab, "#band-1") == "R-116 R-105 R-123 R-120 R-128 R-113"
}

test "Escape puts a card back" {
  tab = open_tab("/")
  carry(tab, "R-123", "#band-1 .cards")
  tab.press("escape")
  tab.pointer_up()
  expect cards(tab, "#band-0") == "R-119 R-127 R-129 R-118 R-102 R-123"
}

test "a card can be moved by the keyboard" {
  tab = open_tab("/")
  tab.press_in("Move R-123", "space")
  tab.press("right")
  tab.press("space")
  expect cards(tab, "#band-1").contains("R-123")
}

test "while a card is dragged, each band says whether it fits" {
  tab = open_tab("/")
  carry(tab, "R-123", "#band-1 .cards")
  expect texts_of(tab, ".verdict") == [
    "Fits, at ΔE 1.00",
    "Fits, at ΔE 0.66",
    "ΔE 1.62 from R-122",
    "ΔE 1.98 from R-101",
    "ΔE 3.20 from R-124",
  ]
  expect cards(tab, ".flagged") == "R-122 R-101 R-124"
  expect text_of(tab, ".welcoming h2") == "Band A | Band B"
  expect text_of(tab, ".refusing h2") == "Band C | Band D | Band E"
  tab.pointer_up()
  expect tab.count(css(".verdict")) == 0
}

test "a refused move names the worst mismatch, and changes nothing" {
  tab = open_tab("/")
  drag(tab, "R-119", "#band-1")
  expect texts_of(tab, ".refusal :is(strong, p, small)") == [
    "R-119 can't join band B",
    "The worst mismatch is R-119 with R-120, at ΔE 1.43. The tolerance is 1.00.",
    "R-119 is 2.36 lighter, 0.40 redder, 1.56 yellower.",
  ]
  expect tab.name_of(css(".shirt")) == "A shirt from R-120, with a sleeve from R-119"
  expect cards(tab, ".flagged") == "R-119 R-120"
  expect cards(tab, "#band-0") == "R-119 R-127 R-129 R-118 R-102 R-123"
  expect cards(tab, "#band-1") == "R-116 R-105 R-120 R-128 R-113"

  drag(tab, "R-123", "#band-1")
  expect tab.count(css(".refusal")) == 0
}

test "a card reaches the pile when there are more bands than fit across the page" {
  tab = open_tab("/")
  lot = List.filled_by(24, i => "a-rather-long-name-{i} 50 {90 - i / 2 * 5} 0 0")
  add_rolls(tab, lot.join("\n"))
  expect tab.count(css(".band")) == 12 and not tab.overflows_horizontally(css("html, .name"))
  drag(tab, "a-rather-long-name-0", ".pile")
  drag(tab, "a-rather-long-name-2", ".new-band")
  expect cards(tab, ".pile") == "a-rather-long-name-0" and tab.count(css(".band")) == 13
}

// L* 60 is the gray 145, and L* 49.5 is the gray 118.
test "a card, its band's strip and the refused shirt are painted from the right rolls" {
  tab = open_small_lot()
  tab.click(css(".magnify input"))
  drag(tab, "e", "#band-0")
  for (selector, gray) in [
    ("#band-0 li:first-child .swatch", 145),
    ("#band-1 .taper > :last-child", 118),
    (".shirt .torso", 145),
    (".shirt .sleeve", 118),
  ] {
    expect tab.attribute(css(selector), "style")?.contains("rgb({gray}, {gray}, {gray})") == true
  }
}

test "only an accepted column is marked, and a band that's made by hand doesn't take its letter" {
  tab = open_small_lot()
  tab.click("Accept band B")
  expect text_of(tab, ".band :is(h2, .badge)") == "Band A | Band B | Accepted"
  drag(tab, "x", ".new-band")
  expect text_of(tab, ".band :is(h2, .badge)") == "Band A | Band C | Band B | Accepted"
}

test "a refusal names the band that refused, and can be closed" {
  tab = open_small_lot()
  drag(tab, "x", "#band-0")
  expect texts_of(tab, ".refusal :is(strong, p)")
    == ["x can't join band A", "The worst mismatch is x with a, at ΔE 5.00. The tolerance is 1.00."]
  tab.click(css(".refusal button"))
  expect tab.count(css(".refusal, .flagged")) == 0
}

test "the keyboard can find out which rolls are a band's widest pair" {
  tab = open_small_lot()
  tab.focus("Move a")
  for _ in 0..3 {
    if not tab.is_focused(css("#band-0 .widest")) { tab.press("shift+tab") }
  }

  wait(1s)
  expect tab.is_visible("a and c")
}

test "a card that's let go on the heading Unmatched, or just inside its box, leaves the plan" {
  set_time_limit(120s)
  tab = open_three_orders()
  tab.resize(1280, 800)
  show(tab, "Board")
  heading = tab.bounding_box(css(".pile h2"))
  for (selector, y) in [(".pile h2", heading.height / 2.0), (".pile", 2.0)] {
    carry(tab, "c", selector, x: 50.0, y: y)
    let_go(tab)
    expect cards(tab, ".pile") == "c x" and tab.count(css(".band")) == 2
    expect cutting_list(tab).filter(line => line.starts_with("Caps")) == ["Caps,A,a,0.00,15.00,"]
    expect text_of(tab, ".order-strip li:first-child small") == "The longest band is 15 m short"
    tab.click("Undo")
    wait(20s)
  }

  box = tab.bounding_box(css(".new-band"))
  carry(tab, "c", ".new-band", x: box.width / 2.0, y: box.height / 2.0)
  let_go(tab)
  expect cards(tab, "#band-1") == "c" and text_of(tab, "#band-1 h2") == "Band B"
}

test "a card that's let go on a heading is refused there, for its order or for its shade" {
  set_time_limit(120s)
  tab = open_three_orders()
  tab.resize(1280, 800)
  tab.click("Release Coats")
  show(tab, "Board")
  carry(tab, "c", ".pile h2", x: 30.0, y: 8.0)
  let_go(tab)
  expect told(tab) == "c can't leave its band while Coats is released."
  carry(tab, "x", "#band-1 h2", x: 30.0, y: 8.0)
  let_go(tab)
  expect texts_of(tab, ".refusal :is(strong, p)")
    == ["x can't join band B", "The worst mismatch is x with e, at ΔE 5.50. The tolerance is 1.00."]
  expect places(tab) == "a b c | d e / x"
}

// Where the roll b0 has gone, or which band has refused it.
fn fate(tab: BrowserTab) -> Text {
  if tab.count(css(".refusal")) == 1 { return text_of(tab, ".refusal strong") }
  if cards(tab, ".pile").contains("b0") { return "unmatched" }
  "one of {tab.count(css(".band"))} bands"
}

// No other band can take b0. The bands stand in rows, beside a pile that's taller than they are.
test "a card that's let go at any corner of any column's box goes there, or is refused there" {
  set_time_limit(240s)
  tab = open_under_cie76()
  tab.resize(each(900, 1280), 1000)
  banded = List.filled_by(8, i => "b{i} 50 {90 - i / 2 * 5} 0 0")
  unmatched = List.filled_by(8, i => "u{i} 50 {60 - i * 3} 0 0")
  add_rolls(tab, (banded + unmatched).join("\n"))
  for (column, expected) in [
    ("#band-1", "b0 can't join band B"),
    ("#band-2", "b0 can't join band C"),
    ("#band-3", "b0 can't join band D"),
    (".new-band", "one of 5 bands"),
    (".pile", "unmatched"),
  ] {
    box = tab.bounding_box(css(column))
    for x in [2.0, box.width - 2.0] {
      for y in [2.0, box.height - 2.0] {
        carry(tab, "b0", column, x: x, y: y)
        let_go(tab)
        expect (x, y, fate(tab)) == (x, y, expected)
        tab.click(if expected.starts_with("b0") { css(".refusal button") } else { "Undo" })
      }
    }
  }
}

test "a card that's carried onto a heading by a finger lands there" {
  set_time_limit(120s)
  tab = open_small_lot()
  tab.finger_down(css(".name", text: "b"), 2.0, 5.0)
  wait(1s)
  tab.finger_move(css(".pile"), 50.0, 2.0)
  tab.finger_up()
  wait(500ms)
  expect cards(tab, ".pile") == "b x"
}

test "a long band scrolls for a card that's dragged to the top of its cards, or to its heading" {
  set_time_limit(120s)
  tab = open_tab("/")
  add_rolls(tab, List.filled_by(20, i => "b{i} 50 50 0 0").join("\n"))
  for selector in ["#band-0 .cards", "#band-0 h2"] {
    box = tab.bounding_box(css("#band-0"))
    tab.scroll_by(css("#band-0 .cards"), 0.0, 300.0)
    tab.point_at(css("#band-0 .cards"), 100.0, 200.0)
    tab.pointer_down()
    tab.point_at(css(selector), 100.0, 10.0)
    wait(2s)
    expect tab.bounding_box(css("#band-0")) == box
    let_go(tab)
    expect tab.bounding_box(css("#band-0 li:first-child")).y
      > tab.bounding_box(css("#band-0 .cards")).y
  }
}
