import test_tabs { BrowserTab, css, open_blank_tab, open_tab, role }
import ./helpers { add_rolls, cards, drag, show, text_of }

with test_tabs

const band_b = "R-116 R-105 R-120 R-128 R-113"

test "a move is saved, and can be undone and redone" {
  tab = open_tab("/")
  drag(tab, "R-123", "#band-1")
  tab.click("Undo")
  expect cards(tab, "#band-1") == band_b and tab.is_disabled("Undo")
  tab.press("ctrl+shift+z")
  tab.reload()
  expect cards(tab, "#band-1") == "R-123 {band_b}"
}

test "a refused move leaves nothing to undo" {
  tab = open_tab("/")
  drag(tab, "R-119", "#band-1")
  expect tab.is_visible(css(".refusal")) and tab.is_disabled("Undo")
}

test "two tabs share a board, and one can't undo over the other's work" {
  (one, other) = (open_tab("/"), open_tab("/"))
  drag(one, "R-123", "#band-1")
  drag(other, "R-115", "#band-2")
  expect cards(other, "#band-1") == "R-123 {band_b}"
  expect cards(one, "#band-2").starts_with("R-115") and one.is_disabled("Undo")
}

test "work goes on when the browser can't save it" {
  tab = open_tab("/")
  tab.set_storage_full(true)
  drag(tab, "R-123", "#band-1")
  expect cards(tab, "#band-1") == "R-123 {band_b}"
  expect tab.has_text(css("body"), "save")
  tab.click("Smooth band C")
  tab.click("Accept band A")
  expect tab.is_visible("Reopen band A") and cards(tab, "#band-1") == "R-123 {band_b}"
}

test "a damaged save is reported" {
  tab = open_blank_tab()
  tab.store(:local, "shade-bands", `{"board": 7}`)
  tab.visit("/")
  expect tab.texts(role(:alert)) == ["The saved board couldn't be read, so this is the sample."]
}

const overtaken = "Another tab had changed the board, so that wasn't done. This is the latest."

// A tab that hasn't heard that another has accepted band C.
fn open_stale_tab(browser: Str = "tab") -> BrowserTab {
  elsewhere = open_tab("/", browser: "{browser}, elsewhere")
  elsewhere.click("Accept band C")
  tab = open_tab("/", browser: browser)
  tab.store(:local, "shade-bands", elsewhere.stored(:local, "shade-bands"), is_heard: false)
  tab
}

test "a tab that missed a change doesn't write over it" {
  tab = open_stale_tab()
  tab.click("Accept band A")
  expect tab.is_visible("Reopen band C")
    and tab.is_visible("Accept band A")
    and tab.is_disabled("Undo")
  expect tab.is_visible(overtaken)
}

test "a paste that wasn't saved isn't said to be added, and can be sent again" {
  tab = open_stale_tab()
  add_rolls(tab, "p 10 57 1 -9")
  expect tab.is_visible(overtaken) and not tab.is_visible("Added 1 roll.")
  tab.click("Add 1 roll")
  expect tab.is_visible("Added 1 roll.") and cards(tab, ".pile") == "p"
}

// These are the changes that say something afterward, or that put away what was typed.
type Attempt = clear | sample | correct | add_order | edit_order

test "a change that wasn't saved says only that, and keeps what was typed" {
  set_time_limit(120s)
  for attempt in Attempt.all {
    tab = open_stale_tab(attempt.name)
    match attempt {
      :clear | :sample => {
        tab.click("More")
        tab.click(if attempt == :clear { "Clear everything" } else { "Load the sample" })
      }
      :correct => {
        tab.click("R-119")
        tab.type("L*", "70")
        tab.click("Save readings")
        expect tab.value("L*") == "70"
      }
      :add_order => {
        show(tab, "Cutting plan")
        helpers.add_order(tab, "Caps", "5", "1")
        expect tab.value("Order name") == "Caps"
      }
      :edit_order => {
        show(tab, "Cutting plan")
        tab.click("Edit Aprons")
        tab.type(css("dialog [inputmode=numeric]"), "12")
        tab.click("Save")
        expect tab.value(css("dialog [inputmode=numeric]")) == "12"
      }
    }

    expect text_of(tab, ".toast") == "{overtaken} ×"
  }
}
