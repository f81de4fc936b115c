// Finds the lines of a paste that may be rolls, and reads each by the heading above it.
import unicode
import ./cells
import ./fields { Unreadable, is_summary, read_name, read_roll }
import ./headings { Layout, Row }
import ./roll { Roll }

// A line that's neither blank nor a heading, and the layout that it stands under.
pub type Line { pub readonly number: Int, row: List<Text>, layout: Layout }

// Why the line of this number wasn't read.
pub data Problem { key line: Int, message: Text }

// Fails with a Problem if no line of this text is safe to read.
pub fn find(text: Str) -> List<Line> {
  plain = (text.strip_prefix("\u{feff}") else text).replace("\r\n", "\n").replace("\r", "\n")
  split = plain.lines().map(line => cells.split(line))
  var layout = layout_without_heading(split)
  rows = split.map(row => Row(row))
  if headings.doubt_about(rows) is some((index, doubt)) {
    fail Problem { line: index + 1, message: doubt.message }
  }

  var lines = List<Line>()
  for index, row in rows {
    if row.layout() is some(found) {
      layout = found
    } else if not cells.filled(row.cells).is_empty() {
      lines.push(Line { number: index + 1, row: row.cells, layout })
    }
  }

  lines
}

// Five numbers may be a numbered roll, or a nameless one and a stray value, so most lines decide.
// But one roll with a word for its name is enough.
fn layout_without_heading(rows: [List<Text>]) -> Layout {
  full_rows = rows.filter(row => cells.filled(row).size >= 4 and not is_summary(read_name(row[0])))
  is_nameless = full_rows.count(row => row.size == 4) > full_rows.count(row => row.size > 4)
    and not full_rows.any(row => has_word_for_name(row))
  if is_nameless { headings.nameless } else { headings.named }
}

fn has_word_for_name(row: [Text]) -> Bool {
  [name, length, l, a, b] = cells.filled(row) else return false
  _ = read_roll(name, length, l, a, b) catch _ { return false }
  name != "" and not cells.is_number(name)
}

// Refuses a total, and a line that has too many cells or too few. `listed` has the names of the
// rolls that were read above it, which it can't have again.
pub fn Line.roll(self, listed: Set<Text>) -> Roll {
  if @summary_label() is some(label) {
    fail Unreadable { message: "“{label}” sums up other lines, and isn't a roll." }
  }

  // There's no telling which value a short line lacks, unless it has an empty cell in its place.
  count = cells.filled(@row).size
  if count > @layout.width or @row.size < @layout.width {
    fail Unreadable {
      message: "It has {count.with_noun("value", "values")}, and needs {@layout.width}.",
    }
  }

  name = @name()
  if name != "" and listed.has(name) {
    fail Unreadable { message: "{name} is already listed above." }
  }

  read_roll(name, @row[@layout.length], @row[@layout.l], @row[@layout.a], @row[@layout.b])
}

// It's empty if the line has none.
fn Line.name(self) -> Text {
  if @layout.name is some(at) and @row.get(at) is some(cell) { read_name(cell) } else { "" }
}

// A total may be labeled in its first cell, and have a count of rolls where a name would be.
fn Line.summary_label(self) -> Text? {
  [@name(), read_name(@row[0])].first_where(label => is_summary(label))
}

// What's taken for its name may only be its number on the sheet.
pub fn Line.may_be_counted(self) -> Bool {
  @layout.may_count_lines and @name().chars.all(c => unicode.is_digit(c))
}

// A roll counts even if it's left out, as for a spoiled reading, but a title or a total doesn't.
pub fn Line.is_named_roll(self) -> Bool {
  @name() != ""
    and @summary_label() is none
    and @row.size >= @layout.width
    and headings.has_numbers_of_roll(@row)
}
