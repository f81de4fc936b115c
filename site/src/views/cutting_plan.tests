import test_tabs { BrowserTab, css, open_tab }
import ../helpers {
  add_order, drag, open_small_lot, open_three_orders, set_garments, set_limit, show, text_of,
}

with test_tabs

// Band A is 40, 30 and 50 m, and band B is 60 and 25 m.
fn open_plan() -> BrowserTab {
  tab = open_small_lot()
  tab.click("Add an order")
  add_order(tab, "Coats", "36", "2.5")
  add_order(tab, "Shirts", "20", "1.25")
  add_order(tab, "Tents", "10", "9")
  tab
}

test "two orders take different meters of the roll that they share" {
  tab = open_plan()
  expect text_of(tab, ".cuts") == "Coats: a, b, c (0 m to 20 m) | Shirts: c (20 m to 45 m)"
  expect text_of(tab, ".usage") == "115 m promised, 5 m left | 0 m promised, 85 m left"
}

test "rolls and orders are drawn to one scale" {
  tab = open_plan()
  add_order(tab, "Caps", "50", "1")
  ribbon = tab.bounding_box(css("#ribbon-0 .ribbon"))
  for (selector, ends) in [
    (".ribbon > div", [40, 70, 120, 60, 85][..]),
    (".stretches > div", [90, 115, 50][..]),
  ] {
    boxes = tab.bounding_boxes(css(selector))
    marks = boxes.map(
      box => ((box.x + box.width - ribbon.x) / ribbon.width * 120.0).round().to_int_clamped()
    )
    expect marks == ends
  }
}

test "the board shows which of the sample's orders can be cut" {
  tab = open_tab("/")
  expect text_of(tab, ".order-strip h2") == "5 of 6 orders can be cut, each from one band"
  expect text_of(tab, ".order-strip .short :is(strong, small)")
    == "Boiler suits, 476 m | The longest band is 9 m short"

  // The orders need 1,852 m in all, and one band of every roll has 1,977.5 m.
  set_limit(tab, "10")
  expect text_of(tab, ".order-strip h2") == "6 of 6 orders can be cut, each from one band"
}

test "each ribbon has its own band's letter, rolls, orders and totals" {
  tab = open_plan()
  add_order(tab, "Caps", "130", "0.5")
  expect text_of(tab, "#ribbon-0 :is(h3, span)") == "Band A | a | b | c | Coats | Shirts"
  expect text_of(tab, "#ribbon-1 :is(h3, span)") == "Band B | d | e | Caps"
  expect text_of(tab, "#ribbon-1 :is(.usage, .cuts)")
    == "65 m promised, 20 m left | Caps: d, e (0 m to 5 m)"
}

// Where each of these starts and ends, in meters along band A.
fn spans(tab: BrowserTab, selector: Str) -> Text {
  ribbon = tab.bounding_box(css("#ribbon-0 .ribbon"))
  ends = tab.bounding_boxes(css("#ribbon-0 {selector}")).map(box => {
    [box.x, box.x + box.width]
      .map(x => ((x - ribbon.x) / ribbon.width * 120.0).to_fixed(0))
      .join("-")
  })

  ends.join(" ")
}

test "an order is drawn where its pieces lie, and a released one stands out" {
  set_time_limit(120s)
  tab = open_three_orders()
  tab.click("Release Caps")
  set_garments(tab, "Coats", "42")
  expect text_of(tab, "#ribbon-0 .stretches span") == "Coats | Coats | Caps"
  expect spans(tab, ".stretches > div") == "0-100 115-120 100-115"
  expect spans(tab, ".stretches > .released") == "100-115"

  tab.click("Release Coats")
  show(tab, "Board")
  expect text_of(tab, ".holders") == "Held for Coats | Held for Coats | Held for Coats and Caps"
  drag(tab, "c", "#band-0")
  show(tab, "Cutting plan")
  expect spans(tab, ".stretches > .released") == "0-30 45-120 30-45"
}
