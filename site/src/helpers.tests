// The tests' figures for the sample lot were worked out by a separate program.
import test_tabs { BrowserTab, css, open_tab, wait }

// The names in a column, such as "#band-0" or ".pile".
pub fn cards(tab: BrowserTab, column: Str) -> Text { tab.texts(css("{column} .name")).join(" ") }

// Two bands and the pile in a line, such as "a b c | d e / x".
pub fn places(tab: BrowserTab) -> Text {
  "{cards(tab, "#band-0")} | {cards(tab, "#band-1")} / {cards(tab, ".pile")}"
}

pub fn texts_of(tab: BrowserTab, selector: Str) -> List<Text> {
  tab.texts(css(selector)).map(text => text.replace("\u{a0}", " "))
}

// The same in one line, such as "Band A | a | b".
pub fn text_of(tab: BrowserTab, selector: Str) -> Text { texts_of(tab, selector).join(" | ") }

// Carries a card to a point of an element, in pixels from its top left corner, without letting go.
pub fn carry(tab: BrowserTab, name: Str, selector: Str, x: F64 = 80.0, y: F64 = 12.0) {
  tab.hover(css(".name", text: name))
  tab.pointer_down()
  tab.point_at(css(selector), x, y)
  wait(500ms)
}

pub fn let_go(tab: BrowserTab) {
  tab.pointer_up()
  wait(500ms)
}

// Drags a card to the top of a column's cards.
pub fn drag(tab: BrowserTab, name: Str, column: Str) {
  carry(tab, name, "{column} .cards")
  let_go(tab)
}

// Under CIE76 at a tolerance of 1, this makes the bands "a b c" and "d e", and leaves x unmatched.
pub const small_lot = """
  a 40 60.0 0 0
  b 30 59.6 0 0
  c 50 59.2 0 0
  d 60 50.0 0 0
  e 25 49.5 0 0
  x 99 55.0 0 0
  """

pub fn open_under_cie76() -> BrowserTab {
  tab = open_tab("/")
  tab.type("Formula", "CIE76")
  tab
}

pub fn open_small_lot() -> BrowserTab {
  tab = open_under_cie76()
  tab.click("Paste rolls")
  tab.type("Rolls", small_lot)
  tab.click("Add 6 rolls")
  tab
}

pub fn show(tab: BrowserTab, screen: Str) { tab.click(css("[role=tab]", showing: screen)) }

pub fn set_limit(tab: BrowserTab, limit: Str) {
  tab.type("Tolerance ΔE", limit)
  tab.press("enter")
}

pub fn add_order(tab: BrowserTab, name: Str, garments: Str, each: Str) {
  tab.type("Order name", name)
  tab.type("Garments", garments)
  tab.type("Meters each", each)
  tab.click("Add order")
}

// Band A has Coats and Caps, which share roll c, and band B has Vests.
pub fn open_three_orders() -> BrowserTab {
  tab = open_small_lot()
  show(tab, "Cutting plan")
  add_order(tab, "Coats", "40", "2.5")
  add_order(tab, "Vests", "40", "2")
  add_order(tab, "Caps", "30", "0.5")
  tab
}

// The same, with the board showing.
pub fn open_board() -> BrowserTab {
  tab = open_three_orders()
  show(tab, "Board")
  tab
}

pub fn choose(tab: BrowserTab, item: Str) {
  tab.click("More")
  tab.click(item)
}

// The lines of the latest download.
pub fn downloaded(tab: BrowserTab) -> List<Text> {
  file = copy tab.downloads().last() else panic("something has been downloaded")
  file.text().replace("\u{feff}", "").lines().map(line => Text(line))
}

pub fn slip(tab: BrowserTab, order: Str) -> List<Text> {
  tab.click("Download the slip for {order}")
  downloaded(tab)
}

pub fn list_of_bands(tab: BrowserTab) -> List<Text> {
  choose(tab, "Download the bands")
  downloaded(tab)
}

pub fn cutting_list(tab: BrowserTab) -> List<Text> {
  choose(tab, "Download the cutting list")
  downloaded(tab)
}

pub fn set_garments(tab: BrowserTab, order: Str, garments: Str) {
  tab.click("Edit {order}")
  tab.type(css("dialog [inputmode=numeric]"), garments)
  tab.click("Save")
}

pub fn cut(tab: BrowserTab, order: Str) {
  tab.click("Release {order}")
  tab.click("Mark {order} as cut")
}

// The record of cut orders.
pub fn record(tab: BrowserTab) -> Text {
  show(tab, "Cutting plan")
  text_of(tab, ".cut-orders li > *")
}

// Reads the warnings, and waits for those that go by themselves.
pub fn told(tab: BrowserTab) -> Text {
  text = text_of(tab, ".toast[data-kind=warning]").replace(" ×", "")
  wait(20s)
  text
}

pub const to_pile = "Add them to the unmatched pile"
pub const as_new_board = "Start a new board with them"

// Pastes on the page, which opens the dialog. Without a choice, the dialog's own is kept.
pub fn paste(tab: BrowserTab, lines: Str, choice: Str? = none) {
  tab.paste(css("h1"), lines)
  if choice is some(label) { tab.click(label) }
}

// Pastes lines that should all be read as rolls, and adds them.
pub fn add_rolls(tab: BrowserTab, lines: Str, choice: Str? = none) {
  paste(tab, lines, choice: choice)
  tab.click("Add {lines.lines().size.with_noun("roll", "rolls")}")
}

// The lines that the paste dialog says it will leave out.
pub fn problems(tab: BrowserTab) -> List<Text> { texts_of(tab, ".problems li") }

// Pastes some lines, reads the dialog and cancels. Gives each problem, and then each roll's name
// and note, such as "d New".
pub fn preview(tab: BrowserTab, lines: Str) -> List<Text> {
  paste(tab, lines)
  names = texts_of(tab, "dialog tbody tr:has(.fabric) > :first-child")
  notes = texts_of(tab, "dialog tbody tr:has(.fabric) > :last-child")
  shown = problems(tab) + List.filled_by(names.size, at => "{names[at]} {notes[at]}")
  tab.click("Cancel")
  shown
}

pub fn remove_roll(tab: BrowserTab, name: Str) {
  tab.click(name)
  tab.click("Remove roll")
}

// Saves a name in the roll's dialog, which is open.
pub fn save_name(tab: BrowserTab, typed: Str) {
  tab.type("Name", typed)
  tab.click("Save readings")
}

pub fn rename(tab: BrowserTab, name: Str, typed: Str) {
  tab.click(name)
  expect tab.value("Name") == name
  save_name(tab, typed)
  expect tab.count(css("dialog[open]")) == 0
}
