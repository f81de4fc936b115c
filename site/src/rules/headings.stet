// Works out which column of a paste holds what, and notices a paste that isn't safe to read.
import ./cells

// Which cell of a line holds what, and how many a line has to have.
pub data Layout {
  name: Size?,
  length: Size,
  l: Size,
  a: Size,
  b: Size,
  width: Size,
  says_meters: Bool = false,
  may_count_lines: Bool = false,  // The heading doesn't say that the names' column has names.
}

pub const named = Layout { name: 0, length: 1, l: 2, a: 3, b: 4, width: 5 }
pub const nameless = Layout { name: none, length: 0, l: 1, a: 2, b: 3, width: 4 }

const letters = ["l", "a", "b"]
const length_words = ["length", "len", "m", "meters", "metres", "roll"]
const other_units = ["yd", "yds", "yard", "yards", "ft", "feet"]
const name_words = ["roll", "name", "id", "no", "number", "piece", "sample", "barcode"]

pub fn layout_from(row: [Text]) -> Layout? {
  headings = row.map(cell => heading_words(cell))
  length = try headings.find_where(words => is_length(words))
  l = try likeliest_columns(row, "l").first()
  a = try likeliest_columns(row, "a").first()
  b = try likeliest_columns(row, "b").first()

  // If no column is called anything like Roll, the first is taken for the names, if it's free.
  name = name_column(headings)
  is_first_free = length != 0 and not letters.any(letter => headings[0] == [letter])
  Layout {
    name: if name is none and is_first_free { 0 } else { name },
    length,
    l,
    a,
    b,
    width: cells.filled(row).size,
    says_meters: headings[length].any(word => word is "m" | "meters" | "metres"),
    may_count_lines: sure_name_column(headings) is none,
  }
}

fn is_length(words: [Text]) -> Bool { is_made_of(words, length_words) and words != ["roll"] }

// A starred heading beats a bare letter, and an L* that's just before C* gives way to another.
fn likeliest_columns(row: [Text], letter: Str) -> List<Size> {
  (starred, bare) = starred_and_bare(row, letter)
  best = if starred.is_empty() { bare } else { starred }
  own = best.filter(at => letter != "l" or heading_words(row.get(at + 1) else "") != ["c"])
  if own.is_empty() { best } else { own }
}

fn starred_and_bare(row: [Text], letter: Str) -> (List<Size>, List<Size>) {
  var starred = List<Size>(), bare = List<Size>()
  for at, cell in row {
    if heading_words(cell) != [letter] { continue }
    if cell.has('*') { starred.push(at) } else { bare.push(at) }
  }

  (starred, bare)
}

// "No." comes last, since it may only count the lines.
fn name_column(headings: [List<Text>]) -> Size? {
  if sure_name_column(headings) is some(at) { return at }
  headings.find_where(words => is_made_of(words, name_words))
}

// The likeliest comes first, since "Name" may be the color's.
fn sure_name_column(headings: [List<Text>]) -> Size? {
  own = headings.find_where(words => {
    words is ["roll" | "piece", "tag" | "nr" | "ref"]
      or (is_made_of(words, name_words + ["code"]) and (words.has("roll") or words.has("piece")))
  })

  if own is not none { return own }
  headings.find_where(words => {
    words == ["tag"] or (is_made_of(words, name_words) and not is_made_of(words, ["no", "number"]))
  })
}

fn heading_words(cell: Str) -> List<Text> {
  var plain = cell.lower_ascii()
  for mark in ["*", "(", ")", "[", "]", ".", ",", "_", "#"] { plain = plain.replace(mark, " ") }
  plain.words().map(word => Text(word))
}

fn is_made_of(words: [Text], known: [Str]) -> Bool {
  not words.is_empty() and words.all(word => known.has(word))
}

pub table Doubt | message: Str {
  strange       | "The heading needs columns called Length (in meters), L*, a* and b*."
  repeated      | "The heading has two lengths, or two sets of readings. Keep only the roll's own."
  ambiguous     | "The heading has two columns for L*, a* or b*. Keep only one of each."
  not_meters    | "It gives yards or feet. The lengths have to be in meters, under “Length (m)”."
}

// Finds a row that suggests that the numbers aren't each roll's own meters and CIELAB.
pub fn doubt_about(rows: [List<Text>]) -> (Size, Doubt)? {
  if strange_heading(rows) is some(index) { return (index, Doubt.strange) }
  if rows.find_where(row => repeats_columns(row)) is some(index) { return (index, Doubt.repeated) }
  if rows.find_where(row => is_ambiguous(row)) is some(index) { return (index, Doubt.ambiguous) }

  layouts = rows.filter_map(row => layout_from(row))
  if not layouts.is_empty() and layouts.all(layout => layout.says_meters) { return none }
  (try rows.find_where(row => gives_other_unit(row)), Doubt.not_meters)
}

// The numbers under a heading that isn't understood could be yards, or L*C*h°.
fn strange_heading(rows: [List<Text>]) -> Size? {
  for index, row in rows {
    if not looks_like_heading(row) or layout_from(row) is not none { continue }

    // A title can name L* too, but then a heading follows it before any roll does.
    below = rows[index + 1..]
    next = below.find_where(other => looks_like_roll(other) or layout_from(other) is not none)
      else return index
    if layout_from(below[next]) is none { return index }
  }

  // Above the first roll, even a line of unknown words may be a heading.
  top = rows[..(rows.find_where(row => looks_like_roll(row)) else rows.size)]
  if top.any(row => layout_from(row) is not none) { return none }
  top.find_last_where(row => is_all_words(row))
}

fn is_all_words(row: [Text]) -> Bool {
  row.size >= 4 and not row.any(cell => cells.is_number(cell))
}

fn looks_like_heading(row: [Text]) -> Bool {
  if not is_all_words(row) { return false }
  headings = row.map(cell => heading_words(cell))
  headings.any(words => words.any(word => word is "l" | "dl" | "Δl"))
    or (name_column(headings) is not none and headings.any(words => is_length(words)))
}

// One of its four numbers may be spoiled, or have a unit.
pub fn looks_like_roll(row: [Text]) -> Bool {
  row.count(cell => cells.is_number(cell)) >= if row.size > 4 { 3 } else { 4 }
}

// A whole second set of readings may be a standard's, so the stars don't choose between two sets.
fn repeats_columns(row: [Text]) -> Bool {
  if layout_from(row) is none { return false }
  headings = row.map(cell => heading_words(cell))
  headings.count(words => is_length(words)) > 1
    or letters.all(letter => has_second_column(row, letter))
}

fn has_second_column(row: [Text], letter: Str) -> Bool {
  (starred, bare) = starred_and_bare(row, letter)
  (not starred.is_empty() and not bare.is_empty()) or likeliest_columns(row, letter).size > 1
}

fn is_ambiguous(row: [Text]) -> Bool {
  layout_from(row) is not none and letters.any(letter => likeliest_columns(row, letter).size > 1)
}

// On a roll's line a unit has a cell to itself, since a name or a note can say anything.
fn gives_other_unit(row: [Text]) -> Bool {
  phrases = row.map(cell => heading_words(cell))
  if looks_like_roll(row) { return phrases.any(words => is_made_of(words, other_units)) }
  layout_from(row) is none and phrases.any(words => words.any(word => other_units.has(word)))
}
