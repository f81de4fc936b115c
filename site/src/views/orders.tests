import test_tabs { BrowserTab, css, open_blank_tab, open_tab, role }
import ../helpers { add_order, add_rolls, drag, open_small_lot, show, text_of, texts_of }

with test_tabs

// Band A has 120 m, and band B has 85 m.
fn open_orders() -> BrowserTab {
  tab = open_small_lot()
  show(tab, "Cutting plan")
  add_order(tab, "Coats", "40", "2.5")
  add_order(tab, "Shirts", "50", "1.8")
  add_order(tab, "Caps", "170", "0.5")
  add_order(tab, "Tents", "10", "12.05")
  tab
}

test "each order says where it's cut from, or why it can't be" {
  tab = open_orders()
  expect text_of(tab, ".need")
    == "40 × 2.5 m = 100 m | 50 × 1.8 m = 90 m | 170 × 0.5 m = 85 m | 10 × 12.05 m = 120.5 m"
  expect texts_of(tab, ".outcome") == [
    "Planned from band A",
    "No room was found beside the orders above it",
    "Planned from band B",
    "The longest band is 0.5 m short",
  ]
  expect text_of(tab, "[role=tab] .badge") == "2/4"
}

test "an order that's exactly as long as a band that's taken isn't called short" {
  tab = open_orders()
  add_order(tab, "Sails", "1", "120")
  expect text_of(tab, "li:last-child .outcome") == "No room was found beside the orders above it"
}

test "an order that's added after a removal isn't confused with another" {
  tab = open_orders()
  tab.click("Remove Coats")
  add_order(tab, "Bags", "1", "1")
  tab.click("Remove Bags")
  expect text_of(tab, ".order strong") == "Shirts | Caps | Tents"
}

test "an order that's moved up takes the fabric" {
  tab = open_orders()
  tab.press_in("Move Shirts", "space")
  tab.press("up")
  tab.press("space")
  expect text_of(tab, ".order.short strong") == "Coats | Tents"
}

test "removing or changing an order frees its fabric" {
  tab = open_orders()
  tab.click("Remove Coats")
  expect text_of(tab, ".order.short strong") == "Tents"
  tab.click("Undo")
  tab.click("Edit Coats")
  tab.type(css("dialog [inputmode=numeric]"), "12")
  tab.click("Save")
  tab.reload()
  show(tab, "Cutting plan")
  expect text_of(tab, ".order.short strong") == "Tents"
  expect text_of(tab, ".need").starts_with("12 × 2.5 m = 30 m")
}

test "an order loses its place when a roll leaves its band" {
  tab = open_orders()
  show(tab, "Board")
  drag(tab, "e", ".pile")
  show(tab, "Cutting plan")
  expect text_of(tab, ".order.short strong") == "Shirts | Caps | Tents"
}

test "an order that's half filled in, or is for no garments, isn't added" {
  tab = open_small_lot()
  show(tab, "Cutting plan")
  add_order(tab, " ", "1", "1")
  expect tab.texts(role(:alert)) == ["Give the order a name."]
  add_order(tab, "Caps", "5", "")
  expect tab.texts(role(:alert))
    == ["Say how many garments there are, and how many meters each takes."]
  add_order(tab, "Caps", "0", "1")
  add_order(tab, "Caps", "5", "-1")
  expect tab.count(css(".order")) == 0
}

test "removing one of the sample's orders doesn't keep the others" {
  tab = open_tab("/")
  show(tab, "Cutting plan")
  tab.click("Remove Aprons")
  add_order(tab, "Caps", "5", "1")
  add_rolls(tab, "a 40 60 0 0")
  expect text_of(tab, ".order :is(strong, .outcome)") == "Caps | There's no band to cut it from"
}

test "an order's dialog follows another tab's change, and closes for good if the order goes" {
  set_time_limit(120s)
  (one, other) = (open_orders(), open_tab("/"))
  show(other, "Cutting plan")
  one.click("Edit Tents")
  other.click("Edit Tents")
  other.type(css("dialog [inputmode=numeric]"), "3")
  other.click("Save")
  one.type(css("dialog [inputmode=decimal]"), "2")
  one.click("Save")
  expect text_of(other, "li:last-child .need") == "3 × 2 m = 6 m"

  one.click("Edit Tents")
  other.click("Remove Tents")
  add_order(other, "Sails", "1", "1")
  expect one.count(css("dialog[open]")) == 0
}

test "a new board drops the sample's untouched orders, and keeps those that were added or edited" {
  tab = open_tab("/")
  show(tab, "Cutting plan")
  add_order(tab, "Mine", "100", "2")
  tab.click("Edit Aprons")
  tab.type(css("dialog [inputmode=numeric]"), "50")
  tab.click("Save")
  tab.click("Remove Tote bags")
  before = text_of(tab, ".order")

  add_rolls(tab, "a 250 60 0 0\nb 250 60.2 0 0")
  expect texts_of(tab, ".order :is(strong, .need, .outcome)") == [
    "Aprons", "50 × 0.9 m = 45 m", "Planned from band A",
    "Mine", "100 × 2 m = 200 m", "Planned from band A",
  ]

  tab.click("Undo")
  expect text_of(tab, ".order") == before and tab.count(css(".order")) == 6
  show(tab, "Board")
  expect tab.count(css(".roll")) == 30
}

test "a point or a comma in Meters each is the decimal mark, in a new order and an edited one" {
  set_time_limit(120s)
  tab = open_small_lot()
  show(tab, "Cutting plan")
  for (typed, need) in [
    ("1,250", "40 × 1.25 m = 50 m"),
    ("1.371", "40 × 1.38 m = 55.2 m"),
    ("1.250", "40 × 1.25 m = 50 m"),
    ("1,25", "40 × 1.25 m = 50 m"),
  ] {
    add_order(tab, "Coats", "40", typed)
    add_order(tab, "Caps", "40", "9")
    tab.click("Edit Caps")
    tab.type(css("dialog [inputmode=decimal]"), typed)
    tab.click("Save")
    expect text_of(tab, ".need") == "{need} | {need}"
    tab.click("Remove Coats")
    tab.click("Remove Caps")
  }
}

test "Meters each says why it's refused, and keeps what was typed" {
  tab = open_small_lot()
  show(tab, "Cutting plan")
  for (typed, reason) in [
    ("1,200.5", "Meters each can have only one point or comma, as its decimal mark."),
    ("0", "Meters each has to be from 0.01 to 100000."),
    ("x", "Meters each has to be a number, such as 1.25."),
  ] {
    add_order(tab, "Coats", "40", typed)
    expect tab.texts(role(:alert)) == [reason] and tab.value("Meters each") == typed
  }

  expect tab.count(css(".order")) == 0
}

test "an order of over 1,000 m each is the same after it's opened and saved" {
  tab = open_small_lot()
  show(tab, "Cutting plan")
  add_order(tab, "Sails", "1", "1250")
  tab.click("Edit Sails")
  tab.click("Save")
  expect text_of(tab, ".need") == "1 × 1,250 m = 1,250 m" and tab.count(css("dialog[open]")) == 0
}

test "either mark and any number of decimals give enough fabric, in any browser's language" {
  set_time_limit(120s)
  language = each("en-US", "de-DE", "fr-FR", "ar-EG")
  tab = open_blank_tab()
  tab.set_language(language)
  tab.visit("/")
  show(tab, "Cutting plan")
  for mark in [".", ","] {
    for (decimals, each) in [("5", "2.5"), ("05", "2.05"), ("500", "2.5"), ("5001", "2.51")] {
      add_order(tab, "Coats", "1", "2{mark}{decimals}")
      expect text_of(tab, "li:nth-child(7) .need") == "1 × {each} m = {each} m"
      tab.click("Remove Coats")
    }
  }
}
