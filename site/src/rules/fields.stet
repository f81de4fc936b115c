// Reads a roll's name, length and readings, whether they were pasted or typed in its dialog.
import csv
import unicode
import ./cells
import ./color { Axis, Lab, Lightness, Reading }
import ./roll { Length, Meters, Roll }

// Why some cells aren't a roll.
pub data Unreadable { message: Text }

// The ' that keeps a spreadsheet from changing a name isn't part of it, and nor is a space after
// it.
pub fn read_name(cell: Str) -> Text { unicode.trim(csv.unescape_formula(cell)) }

// Two names that differ only in capitals come out the same.
pub fn without_capitals(name: Str) -> Text { unicode.fold_full(name) }

// Besides these, any label whose last word is Total sums up other lines.
const summary_words = [
  "totals", "subtotal", "sum", "average", "avg", "mean", "min", "max", "std dev",
]

pub fn is_summary(name: Str) -> Bool {
  plain = without_capitals(name.strip_suffix(":") else name)
  words = unicode.words(plain)
  words.last() == "total" or summary_words.has(words.join(" "))
}

pub fn read_roll(name: Str, length: Str, l: Str, a: Str, b: Str) -> Roll {
  Roll {
    name,
    length: read_length(length, has_decimal_commas: [l, a, b].any(cell => cell.has(','))),
    color: Lab { l: read_lightness(l), a: read_axis("a*", a), b: read_axis("b*", b) },
  }
}

// A length is rounded down, so that no fabric is counted that isn't there.
fn read_length(cell: Str, has_decimal_commas: Bool = false) -> Length {
  number = (cell.strip_suffix("m") else cell).trim()
  has_comma = cells.may_mark_thousands(number, ",")
  if has_comma or (has_decimal_commas and cells.may_mark_thousands(number, ".")) {
    mark = if has_comma { "comma" } else { "point" }
    fail Unreadable {
      message: "The length “{cell}” could be read two ways. Write it without the {mark}.",
    }
  }

  meters = read_number("The length", number, :down)
  Length.of(Meters.units(meters.units))
    else fail Unreadable { message: "The length has to be from 0.01 to 100,000 m." }
}

fn read_lightness(cell: Str) -> Lightness {
  Lightness.of(read_number("L*", cell, :half_up))
    else fail Unreadable { message: "L* has to be from 0 to 100." }
}

fn read_axis(label: Str, cell: Str) -> Axis {
  Axis.of(read_number(label, cell, :half_up))
    else fail Unreadable { message: "{label} has to be from -150 to 150." }
}

fn read_number(label: Str, cell: Str, rounding: Round) -> Reading {
  if cell.is_empty() { fail Unreadable { message: "{label} is missing." } }
  cells.number(cell, rounding) else fail Unreadable { message: "{label} “{cell}” isn't a number." }
}
