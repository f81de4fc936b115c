// Reads rolls from the text that a technician pastes. A line that's in doubt is reported, and never
// guessed at.
import csv
import unicode
import ./cells
import ./color { Axis, Lab, Lightness, Reading }
import ./roll { Length, Meters, Roll }

pub data Problem { key line: Int, message: Text }
pub data Pasted { rolls: List<Roll> = [], problems: List<Problem> = [] }

// Why some cells aren't a roll.
pub data Unreadable { message: Text }

// Which cell of a line holds what, and how many a line has to have.
data Layout {
  name: Size?,
  length: Size,
  l: Size,
  a: Size,
  b: Size,
  width: Size,
  says_meters: Bool = false,
}

const named = Layout { name: 0, length: 1, l: 2, a: 3, b: 4, width: 5 }
const nameless = Layout { name: none, length: 0, l: 1, a: 2, b: 3, width: 4 }

// Proposing bands compares every two rolls, and takes a few seconds for this many.
const max_rolls = 1000

// A roll that has no name is given one that isn't `taken`. Those names are on the board already.
pub fn read(text: Str, taken: [Text]) -> Pasted {
  plain = (text.strip_prefix("\u{feff}") else text).replace("\r\n", "\n").replace("\r", "\n")
  rows = plain.lines().map(line => cells.split(line))
  if doubt_about(rows.map(row => cells.filled(row).list())) is some(problem) {
    return Pasted { problems: [problem] }
  }

  var pasted = read_rows(rows, taken)
  name_the_nameless(edit pasted.rolls, taken)
  pasted
}

// If the numbers might not be each roll's own meters and CIELAB, none is read.
fn doubt_about(rows: [List<Text>]) -> Problem? {
  if strange_heading(rows) is some(index) {
    message = "The heading needs columns called Length (in meters), L*, a* and b*."
    return Problem { line: index + 1, message }
  }

  if rows.find_where(row => repeats_columns(row)) is some(index) {
    message = "The heading has two lengths, or two sets of readings. Keep only the roll's own."
    return Problem { line: index + 1, message }
  }

  layouts = rows.filter_map(row => layout_from(row))
  if not layouts.is_empty() and layouts.all(layout => layout.says_meters) { return none }
  index = try rows.find_where(row => gives_other_unit(row))
  message = "It gives yards or feet. The lengths have to be in meters, under “Length (m)”."
  Problem { line: index + 1, message }
}

// The numbers under a heading that isn't understood could be yards, or L*C*h°.
fn strange_heading(rows: [List<Text>]) -> Size? {
  for index, row in rows {
    if not looks_like_heading(row) or layout_from(row) is not none { continue }

    // A title can name L* too, but then a heading follows it before any roll does.
    next = rows[index + 1..].first_where(below => {
      looks_like_roll(below) or layout_from(below) is not none
    })

    if layout_from(next else return index) is none { return index }
  }

  // Above the first roll, even a line of unknown words may be a heading.
  top = rows[..(rows.find_where(row => looks_like_roll(row)) else rows.size)]
  if top.any(row => layout_from(row) is not none) { return none }
  top.find_last_where(row => is_all_words(row))
}

fn is_all_words(row: [Text]) -> Bool {
  row.size >= 4 and not row.any(cell => cells.is_number(cell))
}

fn looks_like_heading(row: [Text]) -> Bool {
  if not is_all_words(row) { return false }
  headings = row.map(cell => heading_words(cell))
  headings.any(words => words.any(word => word is "l" | "dl" | "Δl"))
    or (name_column(headings) is not none and headings.any(words => is_length(words)))
}

// One of its four numbers may be spoiled, or have a unit.
fn looks_like_roll(row: [Text]) -> Bool {
  row.count(cell => cells.is_number(cell)) >= if row.size > 4 { 3 } else { 4 }
}

// L* alone may come twice, as it does before C* and h°.
fn repeats_columns(row: [Text]) -> Bool {
  if layout_from(row) is none { return false }
  headings = row.map(cell => heading_words(cell))
  headings.count(words => is_length(words)) > 1
    or ["l", "a", "b"].all(axis => headings.count(words => words == [axis]) > 1)
}

// On a roll's line a unit has a cell to itself, since a name or a note can say anything.
fn gives_other_unit(row: [Text]) -> Bool {
  phrases = row.map(cell => heading_words(cell))
  if looks_like_roll(row) { return phrases.any(words => is_made_of(words, other_units)) }
  layout_from(row) is none and phrases.any(words => words.any(word => other_units.has(word)))
}

fn read_rows(rows: [List<Text>], taken: [Text]) -> Pasted {
  full_rows = rows.filter(row => cells.filled(row).size >= 4)
  is_nameless = full_rows.count(row => row.size == 4) > full_rows.count(row => row.size > 4)
  var layout = if is_nameless { nameless } else { named }
  var pasted = Pasted {}, room = max_rolls - taken.size

  for index, row in rows {
    if cells.filled(row).is_empty() { continue }
    if layout_from(row) is some(found) {
      layout = found
      continue
    }

    roll = read_row(layout, row, pasted.rolls) catch e {
      pasted.problems.push(Problem { line: index + 1, message: e.message })
      continue
    }

    if not taken.has(roll.name) { room -= 1 }
    if room < 0 {
      message = "A board holds {max_rolls.with_commas()} rolls, so reading stopped here."
      pasted.problems.push(Problem { line: index + 1, message })
      break
    }

    pasted.rolls.push(roll)
  }

  pasted
}

const length_words = ["length", "len", "m", "meters", "metres", "roll"]
const other_units = ["yd", "yds", "yard", "yards", "ft", "feet"]
const name_words = ["roll", "name", "id", "no", "number", "piece", "sample", "barcode"]

fn layout_from(row: [Text]) -> Layout? {
  headings = row.map(cell => heading_words(cell))
  length = try headings.find_where(words => is_length(words))
  (l, a, b) = (try headings.find(["l"]), try headings.find(["a"]), try headings.find(["b"]))

  // If no column is called anything like Roll, the first is taken for the names, if it's free.
  name = name_column(headings)
  is_first_free = not [length, l, a, b].has(0)
  Layout {
    name: if name is none and is_first_free { 0 } else { name },
    length,
    l,
    a,
    b,
    width: cells.filled(row).size,
    says_meters: headings[length].any(word => word is "m" | "meters" | "metres"),
  }
}

fn is_length(words: [Text]) -> Bool { is_made_of(words, length_words) and words != ["roll"] }

// The likeliest comes first, since "Name" may be the color's, and "No." may only count the lines.
fn name_column(headings: [List<Text>]) -> Size? {
  own = headings.find_where(words => {
    is_made_of(words, name_words + ["code"]) and (words.has("roll") or words.has("piece"))
  })

  if own is not none { return own }
  other = headings.find_where(words => {
    is_made_of(words, name_words) and not is_made_of(words, ["no", "number"])
  })

  if other is not none { return other }
  headings.find_where(words => is_made_of(words, name_words))
}

fn heading_words(cell: Str) -> List<Text> {
  var plain = cell.lower_ascii()
  for mark in ["*", "(", ")", "[", "]", ".", ",", "_", "#"] { plain = plain.replace(mark, " ") }
  plain.words().map(word => Text(word))
}

fn is_made_of(words: [Text], known: [Str]) -> Bool {
  not words.is_empty() and words.all(word => known.has(word))
}

fn read_row(layout: Layout, row: [Text], above: [Roll]) -> Roll {
  // There's no telling which value a short line lacks, unless it has an empty cell in its place.
  count = cells.filled(row).size
  if count > layout.width or row.size < layout.width {
    fail Unreadable {
      message: "It has {count.with_noun("value", "values")}, and needs {layout.width}.",
    }
  }

  name = if layout.name is some(at) { read_name(row[at]) } else { "" }
  if name != "" and above.any(roll => roll.name == name) {
    fail Unreadable { message: "{name} is already listed above." }
  }

  read_roll(name, row[layout.length], row[layout.l], row[layout.a], row[layout.b])
}

// The ' that keeps a spreadsheet from changing a name isn't part of it, and nor is a space after
// it.
fn read_name(cell: Str) -> Text { unicode.trim(csv.unescape_formula(cell)) }

pub fn read_roll(name: Str, length: Str, l: Str, a: Str, b: Str) -> Roll {
  Roll {
    name,
    length: read_length(length, has_decimal_commas: [l, a, b].any(cell => cell.has(','))),
    color: Lab { l: read_lightness(l), a: read_axis("a*", a), b: read_axis("b*", b) },
  }
}

// A length is rounded down, so that no fabric is counted that isn't there.
pub fn read_length(cell: Str, has_decimal_commas: Bool = false) -> Length {
  number = (cell.strip_suffix("m") else cell).trim()
  has_comma = cells.may_mark_thousands(number, ",")
  if has_comma or (has_decimal_commas and cells.may_mark_thousands(number, ".")) {
    mark = if has_comma { "comma" } else { "point" }
    fail Unreadable {
      message: "The length “{cell}” could be read two ways. Write it without the {mark}.",
    }
  }

  meters = read_number("The length", number, :down)
  Length.of(Meters.units(meters.units))
    else fail Unreadable { message: "The length has to be from 0.01 to 100,000 m." }
}

fn read_lightness(cell: Str) -> Lightness {
  Lightness.of(read_number("L*", cell, :half_up))
    else fail Unreadable { message: "L* has to be from 0 to 100." }
}

fn read_axis(label: Str, cell: Str) -> Axis {
  Axis.of(read_number(label, cell, :half_up))
    else fail Unreadable { message: "{label} has to be from -150 to 150." }
}

fn read_number(label: Str, cell: Str, rounding: Round) -> Reading {
  if cell.is_empty() { fail Unreadable { message: "{label} is missing." } }
  cells.number(cell, rounding) else fail Unreadable { message: "{label} “{cell}” isn't a number." }
}

fn name_the_nameless(edit rolls: List<Roll>, taken: [Text]) {
  in_use = Set.of(taken + rolls.map(roll => roll.name))
  var number = 0
  for edit roll in rolls {
    while roll.name.is_empty() {
      number += 1
      if not in_use.has("Roll {number}") { roll.name = "Roll {number}" }
    }
  }
}
