// What the page says when a slip goes out of date.
import test_tabs { BrowserTab, open_blank_tab }
import ../helpers { add_order, cutting_list, open_three_orders, rename, show, slip, text_of, told }

with test_tabs

const coats_withdrawn = "Coats is no longer released, so its slip mustn't be cut from. OK"
const caps_moved = "Caps has new marks, so download its slip again. OK"

fn click_each(tab: BrowserTab, buttons: [Str]) {
  for button in buttons { tab.click(button) }
}

test "taking an order back, or redoing that, warns of its slip until the warning is closed" {
  set_time_limit(120s)
  tab = open_three_orders()
  click_each(tab, ["Release Caps", "Release Coats"])
  expect told(tab) == ""
  tab.click("Take back Coats")
  expect told(tab) == coats_withdrawn
  tab.click("Undo")
  expect told(tab) == ""
  tab.click("Redo")
  expect told(tab) == coats_withdrawn and told(tab) == coats_withdrawn
  tab.click("OK")
  expect told(tab) == ""
}

test "a run of Undos hides no warning, even of an order that it removes" {
  set_time_limit(120s)
  tab = open_three_orders()
  click_each(tab, ["Release Caps", "Release Coats", "Undo", "Undo", "Undo"])
  expect text_of(tab, ".order strong") == "Coats | Vests"
  expect told(tab)
    == "Coats and Caps are no longer released, so their slips mustn't be cut from. OK"
}

test "a cut, and undoing it, name just the orders whose marks moved" {
  set_time_limit(120s)
  tab = open_three_orders()
  click_each(tab, ["Release Coats", "Release Vests", "Release Caps", "Mark Coats as cut"])
  expect told(tab) == caps_moved
  _ = slip(tab, "Caps")
  expect told(tab) == ""
  tab.click("Undo")
  expect told(tab) == caps_moved
  tab.click("Mark Caps as cut")
  expect told(tab) == ""
}

test "downloading one slip again leaves the other warnings" {
  set_time_limit(120s)
  tab = open_three_orders()
  add_order(tab, "Ties", "5", "0.2")
  click_each(tab, ["Release Coats", "Release Caps", "Release Ties", "Release Vests"])
  click_each(tab, ["Take back Vests", "Mark Coats as cut"])
  vests = "Vests is no longer released, so its slip mustn't be cut from."
  expect told(tab) == "{vests} Caps and Ties have new marks, so download their slips again. OK"
  _ = slip(tab, "Ties")
  expect told(tab) == "{vests} {caps_moved}"
}

test "renaming a held roll, and undoing that, name just the orders that hold it" {
  set_time_limit(120s)
  both = "Coats and Caps have a renamed roll, so download their slips again. OK"
  tab = open_three_orders()
  click_each(tab, ["Release Coats", "Release Vests", "Release Caps"])
  show(tab, "Board")
  rename(tab, "x", "x2")
  expect told(tab) == ""
  rename(tab, "c", "c2")
  expect told(tab) == both
  show(tab, "Cutting plan")
  expect slip(tab, "Caps")[1..] == ["Caps,A,c2,30.00,45.00,Released"]
  expect told(tab) == "Coats has a renamed roll, so download its slip again. OK"
  click_each(tab, ["OK", "Undo"])
  expect told(tab) == both and slip(tab, "Caps")[1..] == ["Caps,A,c,30.00,45.00,Released"]
}

test "a rename doesn't hide a warning of new marks" {
  set_time_limit(120s)
  tab = open_three_orders()
  click_each(tab, ["Release Coats", "Release Caps", "Mark Coats as cut"])
  show(tab, "Board")
  rename(tab, "c", "c2")

  // A toast adds its key once something has been typed while it's up.
  expect told(tab) == "{caps_moved} F8"
}

// People have text like this in their browsers, so don't change it to suit the code.
const saved_before_releases = """
  \{"board":\{"tolerance":\{"formula":"cie76","limit":1.00},"bands":[
  \{"rolls":[\{"name":"a","length":40.00,"color":\{"l":60.00,"a":0.00,"b":0.00}},
  \{"name":"b","length":30.00,"color":\{"l":59.60,"a":0.00,"b":0.00}},
  \{"name":"c","length":50.00,"color":\{"l":59.20,"a":0.00,"b":0.00}}],"is_accepted":false},
  \{"rolls":[\{"name":"d","length":60.00,"color":\{"l":50.00,"a":0.00,"b":0.00}},
  \{"name":"e","length":25.00,"color":\{"l":49.50,"a":0.00,"b":0.00}}],"is_accepted":false}],
  "pile":[\{"name":"x","length":99.00,"color":\{"l":55.00,"a":0.00,"b":0.00}}]},
  "orders":[\{"id":7,"name":"Coats","garments":40,"each":2.50},
  \{"id":8,"name":"Vests","garments":40,"each":2.00},
  \{"id":9,"name":"Caps","garments":30,"each":0.50}]}
  """

test "an older save opens with every order planned, and a release is one step for Undo" {
  set_time_limit(120s)
  tab = open_blank_tab()
  tab.store(:local, "shade-bands", saved_before_releases)
  tab.visit("/")
  show(tab, "Cutting plan")
  planned = "Planned from band A | Planned from band B | Planned from band A"
  expect text_of(tab, ".outcome") == planned
  expect text_of(tab, ".steps button") == "Release | Release | Release"
  expect cutting_list(tab)[1..] == [
    "Coats,A,a,0.00,40.00,",
    "Coats,A,b,0.00,30.00,",
    "Coats,A,c,0.00,30.00,",
    "Vests,B,d,0.00,60.00,",
    "Vests,B,e,0.00,20.00,",
    "Caps,A,c,30.00,45.00,",
  ]
  expect told(tab).starts_with("This cutting list replaces")

  tab.click("Release Coats")
  first_slip = slip(tab, "Coats")
  tab.click("Undo")
  expect told(tab) == coats_withdrawn and text_of(tab, ".outcome") == planned
  show(tab, "Board")
  expect tab.is_visible("Accept band A") and tab.is_disabled("Undo")
  tab.click("Redo")
  expect tab.is_visible("Reopen band A") and told(tab) == ""
  show(tab, "Cutting plan")
  expect slip(tab, "Coats") == first_slip
}
