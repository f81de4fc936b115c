// Reads rolls from the text that a technician pastes. A line that's in doubt is reported, and never
// guessed at.
import csv
import unicode
import ./cells
import ./color { Axis, Lab, Lightness, Reading }
import ./headings { Layout, layout_from }
import ./roll { Length, Meters, Roll }

pub data Problem { key line: Int, message: Text }
pub data Pasted { rolls: List<Roll> = [], problems: List<Problem> = [] }

// Why some cells aren't a roll.
pub data Unreadable { message: Text }

// Proposing bands compares every two rolls, and takes a few seconds for this many.
const max_rolls = 1000

// `board` has the rolls that these will join. One that has no name is given one that's free.
pub fn read(text: Str, board: [Roll]) -> Pasted {
  taken = board.map(roll => roll.name)
  plain = (text.strip_prefix("\u{feff}") else text).replace("\r\n", "\n").replace("\r", "\n")
  rows = plain.lines().map(line => cells.split(line))
  if headings.doubt_about(rows.map(row => cells.filled(row).list())) is some((index, doubt)) {
    return Pasted { problems: [Problem { line: index + 1, message: doubt.message }] }
  }

  var pasted = read_rows(rows, taken)
  name_the_nameless(edit pasted.rolls, taken)
  pasted
}

fn read_rows(rows: [List<Text>], taken: [Text]) -> Pasted {
  full_rows = rows.filter(row => cells.filled(row).size >= 4)
  is_nameless = full_rows.count(row => row.size == 4) > full_rows.count(row => row.size > 4)
  var layout = if is_nameless { headings.nameless } else { headings.named }
  var pasted = Pasted {}, room = max_rolls - taken.size

  for index, row in rows {
    if cells.filled(row).is_empty() { continue }
    if layout_from(row) is some(found) {
      layout = found
      continue
    }

    roll = read_row(layout, row, pasted.rolls) catch e {
      pasted.problems.push(Problem { line: index + 1, message: e.message })
      continue
    }

    if not taken.has(roll.name) { room -= 1 }
    if room < 0 {
      message = "A board holds {max_rolls.with_commas()} rolls, so reading stopped here."
      pasted.problems.push(Problem { line: index + 1, message })
      break
    }

    pasted.rolls.push(roll)
  }

  pasted
}

fn read_row(layout: Layout, row: [Text], above: [Roll]) -> Roll {
  // There's no telling which value a short line lacks, unless it has an empty cell in its place.
  count = cells.filled(row).size
  if count > layout.width or row.size < layout.width {
    fail Unreadable {
      message: "It has {count.with_noun("value", "values")}, and needs {layout.width}.",
    }
  }

  name = if layout.name is some(at) { read_name(row[at]) } else { "" }
  if name != "" and above.any(roll => roll.name == name) {
    fail Unreadable { message: "{name} is already listed above." }
  }

  read_roll(name, row[layout.length], row[layout.l], row[layout.a], row[layout.b])
}

// The ' that keeps a spreadsheet from changing a name isn't part of it, and nor is a space after
// it.
fn read_name(cell: Str) -> Text { unicode.trim(csv.unescape_formula(cell)) }

pub fn read_roll(name: Str, length: Str, l: Str, a: Str, b: Str) -> Roll {
  Roll {
    name,
    length: read_length(length, has_decimal_commas: [l, a, b].any(cell => cell.has(','))),
    color: Lab { l: read_lightness(l), a: read_axis("a*", a), b: read_axis("b*", b) },
  }
}

// A length is rounded down, so that no fabric is counted that isn't there.
pub fn read_length(cell: Str, has_decimal_commas: Bool = false) -> Length {
  number = (cell.strip_suffix("m") else cell).trim()
  has_comma = cells.may_mark_thousands(number, ",")
  if has_comma or (has_decimal_commas and cells.may_mark_thousands(number, ".")) {
    mark = if has_comma { "comma" } else { "point" }
    fail Unreadable {
      message: "The length “{cell}” could be read two ways. Write it without the {mark}.",
    }
  }

  meters = read_number("The length", number, :down)
  Length.of(Meters.units(meters.units))
    else fail Unreadable { message: "The length has to be from 0.01 to 100,000 m." }
}

fn read_lightness(cell: Str) -> Lightness {
  Lightness.of(read_number("L*", cell, :half_up))
    else fail Unreadable { message: "L* has to be from 0 to 100." }
}

fn read_axis(label: Str, cell: Str) -> Axis {
  Axis.of(read_number(label, cell, :half_up))
    else fail Unreadable { message: "{label} has to be from -150 to 150." }
}

fn read_number(label: Str, cell: Str, rounding: Round) -> Reading {
  if cell.is_empty() { fail Unreadable { message: "{label} is missing." } }
  cells.number(cell, rounding) else fail Unreadable { message: "{label} “{cell}” isn't a number." }
}

fn name_the_nameless(edit rolls: List<Roll>, taken: [Text]) {
  in_use = Set.of(taken + rolls.map(roll => roll.name))
  var number = 0
  for edit roll in rolls {
    while roll.name.is_empty() {
      number += 1
      if not in_use.has("Roll {number}") { roll.name = "Roll {number}" }
    }
  }
}
