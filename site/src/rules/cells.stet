// Splits a pasted line into cells, and reads the numbers in them.
import csv
import unicode
import ./color { Reading }

// Tabs, semicolons, commas and spaces can all divide a line.
pub fn split(line: Str) -> List<Text> { raw_cells(line).map(cell => Text(unicode.trim(cell))) }

// The cells without the empty ones at their end.
pub fn filled(cells: [Text]) -> [Text] {
  last = cells.find_last_where(cell => cell != "") else return []
  cells[..last + 1]
}

fn raw_cells(line: Str) -> List<Text> {
  if line.has('\t') { return divided(line, '\t') }

  // In "A;1,52.5,41.2,-3.1,-20.4", the semicolon is part of a name.
  if line.has(';') {
    by_commas = divided(line, ',')
    return if ends_in_numbers(by_commas, 4) { by_commas } else { divided(line, ';') }
  }

  // In "A1 52,5 41,2 -3,1 -20,4", the commas are decimal marks.
  words = spaced(line)
  if ends_in_numbers(words, 3) or not line.has(',') { words } else { divided(line, ',') }
}

// A word in brackets belongs to the one before it, as in "Length (m)".
fn spaced(line: Str) -> List<Text> {
  var cells = List<Text>()
  for word in line.words() {
    if word.starts_with("(") and word.ends_with(")") and cells.pop() is some(before) {
      cells.push("{before} {word}")
    } else {
      cells.push(word)
    }
  }

  cells
}

fn ends_in_numbers(cells: [Text], count: Size) -> Bool {
  cells.size >= count and cells[cells.size - count..].all(cell => is_number(cell))
}

// A line whose quotes aren't valid CSV, such as one with `Twill 60"` in it, is taken literally.
fn divided(line: Str, separator: csv.Separator) -> List<Text> {
  rows = csv.rows(line, separator) catch _ { return line.split(separator).map(cell => Text(cell)) }
  rows.flat_map(row => row)
}

pub fn is_number(cell: Str) -> Bool { number(cell, :down) is not none }

type Precise = Decimal(12)

// Reads a number to two places. It may have a decimal comma, or a typeset minus sign.
pub fn number(cell: Str, rounding: Round) -> Reading? {
  if cell.ends_with(",") { return none }
  plain = cell.replace(",", ".").replace("−", "-")
  Reading.from_decimal(try Precise.from_float(try plain.to_float(), :half_even), rounding)
}

// "1,200" and "1.200" are each a thousand times more in some countries than in others.
pub fn may_mark_thousands(cell: Str, mark: Str) -> Bool { cell.cut_text(mark).1?.size == 3 }
