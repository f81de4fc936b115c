// The tests' figures for the sample lot were worked out by a separate program.
import test_tabs { BrowserTab, css, wait }

// The names in a column, such as "#band-0" or ".pile".
pub fn cards(tab: BrowserTab, column: Str) -> Text { tab.texts(css("{column} .name")).join(" ") }

pub fn text_of(tab: BrowserTab, selector: Str) -> Text {
  tab.texts(css(selector)).join(" | ").replace("\u{a0}", " ")
}

// Holds a card over the top of a column, without letting go.
pub fn carry(tab: BrowserTab, name: Str, to: Str) {
  tab.hover(css(".name", text: name))
  tab.pointer_down()
  tab.point_at(css("{to} .cards"), 80.0, 12.0)
  wait(500ms)
}

pub fn drag(tab: BrowserTab, name: Str, to: Str) {
  carry(tab, name, to)
  tab.pointer_up()
  wait(500ms)
}
