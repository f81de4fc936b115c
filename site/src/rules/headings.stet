// Works out which column of a paste holds what, and notices a paste that isn't safe to read.
import ./cells

// Which cell of a line holds what, and how many a line has to have.
pub data Layout {
  name: Size?,
  length: Size,
  l: Size,
  a: Size,
  b: Size,
  width: Size,
  may_count_lines: Bool = false,  // The heading doesn't say that the names' column has names.
}

pub const named = Layout { name: 0, length: 1, l: 2, a: 3, b: 4, width: 5 }
pub const nameless = Layout { name: none, length: 0, l: 1, a: 2, b: 3, width: 4 }

// A line of a paste, with each cell's words. It's a heading if it names a length and each reading.
pub type Row { pub readonly cells: List<Text>, words: List<Words>, heading: Heading? }

type Words = List<Text>

data Heading { layout: Layout, says_meters: Bool, doubt: Doubt? }

pub fn Row.new(take row: List<Text>) -> Row {
  words = cells.filled(row).map(cell => words_of(cell))
  Row { heading: heading_from(row, words), cells: row, words }
}

pub fn Row.layout(self) -> Layout? { @heading?.layout }

fn words_of(cell: Str) -> Words {
  var plain = cell.lower_ascii()
  for mark in ["*", "(", ")", "[", "]", ".", ",", "_", "#"] { plain = plain.replace(mark, " ") }
  plain.words().map(word => Text(word))
}

fn is_made_of(words: Words, known: [Str]) -> Bool {
  not words.is_empty() and words.all(word => known.has(word))
}

fn heading_from(row: [Text], words: [Words]) -> Heading? {
  length = try words.find_where(cell => is_length(cell))
  l = try column_of("l", row, words)
  a = try column_of("a", row, words)
  b = try column_of("b", row, words)

  // If no heading is one for names, the first column is taken for them, if it's free.
  names = name_column(words)
  is_first_free = length != 0 and words[0] is not ["l" | "a" | "b"]
  layout = Layout {
    name: if names is none and is_first_free { 0 } else { names?.at },
    length,
    l: l.at,
    a: a.at,
    b: b.at,
    width: words.size,
    may_count_lines: names is none or names?.rank == :number,
  }

  Heading {
    layout,
    says_meters: words[length].any(word => word is "m" | "meters" | "metres"),
    doubt: doubt_about_columns(words.count(cell => is_length(cell)), [l, a, b]),
  }
}

fn is_length(words: Words) -> Bool {
  is_made_of(words, ["length", "len", "m", "meters", "metres", "roll"]) and words != ["roll"]
}

// The column that has a reading, and how it stands against any other that's headed by its letter.
data Column { at: Size, rival: Rival }
type Rival = absent | beaten | tied

// A starred heading beats a bare letter. Among those that are left, an L* that's just before C*
// belongs to L*C*h°, so it's no rival to another.
fn column_of(reading: Str, row: [Text], words: [Words]) -> Column? {
  var starred = List<Size>(), bare = List<Size>()
  for at, cell in words {
    if cell != [reading] { continue }
    if row[at].has('*') { starred.push(at) } else { bare.push(at) }
  }

  best = if starred.is_empty() { bare } else { starred }
  own = best.filter(at => not (reading == "l" and words.get(at + 1) is some(["c"])))
  likeliest = if own.is_empty() { best } else { own }
  rival: Rival = if likeliest.size > 1 {
    :tied
  } else if starred.is_empty() or bare.is_empty() {
    :absent
  } else {
    :beaten
  }

  Column { at: try likeliest.first(), rival }
}

// A whole second set of readings may be a standard's, so the stars don't choose between two sets.
fn doubt_about_columns(length_count: Size, readings: [Column]) -> Doubt? {
  if length_count > 1 or readings.all(column => column.rival != :absent) { return :repeated }
  if readings.any(column => column.rival == :tied) { :ambiguous } else { none }
}

// The headings for a column of names, from the likeliest down. "Name" may be the color's, and "No."
// may only count the lines.
type NameRank = roll | label | number

fn NameRank.has(self, words: Words) -> Bool {
  match self {
    :roll => words is ["roll" | "piece", "tag" | "nr" | "ref"]
      or says(words, ["roll", "piece"], ["name", "id", "sample", "barcode", "code", "no", "number"])
    :label => words is ["tag"] or says(words, ["name", "id", "sample", "barcode"], ["no", "number"])
    :number => says(words, ["no", "number"], [])
  }
}

// It has one of the main words, and nothing but those and the optional ones.
fn says(words: Words, main: [Str], optional: [Str]) -> Bool {
  words.any(word => main.has(word)) and words.all(word => main.has(word) or optional.has(word))
}

data NameColumn { at: Size, rank: NameRank }

fn name_column(words: [Words]) -> NameColumn? {
  for rank in NameRank.all {
    if words.find_where(cell => rank.has(cell)) is some(at) { return NameColumn { at, rank } }
  }

  none
}

// Why a paste isn't read at all. Only the first of these that applies is told, whatever its line.
pub table Doubt | message: Str {
  strange       | "The heading needs columns called Length (in meters), L*, a* and b*."
  repeated      | "The heading has two lengths, or two sets of readings. Keep only the roll's own."
  ambiguous     | "The heading has two columns for L*, a* or b*. Keep only one of each."
  not_meters    | "It gives yards or feet. The lengths have to be in meters, under “Length (m)”."
}

// Finds a row that suggests that the numbers aren't each roll's own meters and CIELAB.
pub fn doubt_about(rows: [Row]) -> (Size, Doubt)? {
  for doubt in Doubt.all {
    found = match doubt {
      :strange => strange_heading(rows)
      :repeated | :ambiguous => rows.find_where(row => row.heading?.doubt == doubt)
      :not_meters => row_with_other_unit(rows)
    }

    if found is some(index) { return (index, doubt) }
  }

  none
}

// The numbers under a heading that isn't understood could be yards, or L*C*h°.
fn strange_heading(rows: [Row]) -> Size? {
  for index, row in rows {
    if row.is_heading() or not row.looks_like_heading() { continue }

    // A title can name L* too, but then a heading follows it before any roll does.
    below = rows[index + 1..]
    next =
      below.find_where(other => other.is_heading() or other.looks_like_roll()) else return index
    if not below[next].is_heading() { return index }
  }

  // Above the first roll, even a line of unknown words may be a heading.
  top = rows[..(rows.find_where(row => row.looks_like_roll()) else rows.size)]
  if top.any(row => row.is_heading()) { return none }
  top.find_last_where(row => row.is_all_words())
}

fn Row.is_heading(self) -> Bool { @heading is not none }

fn Row.is_all_words(self) -> Bool {
  @words.size >= 4 and not @cells.any(cell => cells.is_number(cell))
}

fn Row.looks_like_heading(self) -> Bool {
  if not @is_all_words() { return false }
  @words.any(cell => cell.any(word => word is "l" | "dl" | "Δl"))
    or (name_column(@words) is not none and @words.any(cell => is_length(cell)))
}

fn Row.looks_like_roll(self) -> Bool { has_numbers_of_roll(cells.filled(@cells)) }

// One of a roll's four numbers may be spoiled, or have a unit.
pub fn has_numbers_of_roll(row: [Text]) -> Bool {
  row.count(cell => cells.is_number(cell)) >= if row.size > 4 { 3 } else { 4 }
}

// Another unit does no harm if every heading says that its lengths are in meters.
fn row_with_other_unit(rows: [Row]) -> Size? {
  say_meters = rows.filter_map(row => row.heading?.says_meters)
  if not say_meters.is_empty() and not say_meters.has(false) { return none }
  rows.find_where(row => row.gives_other_unit())
}

const other_units = ["yd", "yds", "yard", "yards", "ft", "feet"]

// On a roll's line a unit has a cell to itself, since a name or a note can say anything.
fn Row.gives_other_unit(self) -> Bool {
  if @looks_like_roll() { return @words.any(cell => is_made_of(cell, other_units)) }
  not @is_heading() and @words.any(cell => cell.any(word => other_units.has(word)))
}
