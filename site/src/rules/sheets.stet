// The spreadsheets that go to the warehouse and the cutting room.
import csv { Csv }
import ./band { Band, letters }
import ./board { Board }
import ./color { Axis, Lab, Lightness }
import ./columns { end_to_end }
import ./plan { Order, Outcome, hold_apart, hold_their_needs }
import ./project { Project }
import ./report
import ./roll { Length, Meters, Roll, all_match, apart }

// A line of the list of bands. A roll in the pile has no position.
data RollLine {
  band: Text,
  position: Int?,
  roll: Text,
  length: Length,
  l: Lightness,
  a: Axis,
  b: Axis,
}

RollLine is Csv {
  band as "Band"
  position as "Position"
  roll as "Roll"
  length as "Length (m)"
  l as "L*"
  a as "a*"
  b as "b*"
}

// The page can read this one back in, as rolls.
pub fn bands(board: Board) -> Text { as_csv(roll_lines(board)) }

fn roll_lines(board: Board) -> List<RollLine> {
  // Every roll is listed once, with its own length and readings.
  claim result.map(line => roll_on(line)) == end_to_end(board.bands(), board.pile())

  // A roll is listed under the letter of its band, at its position there, or else as unmatched.
  claim every line in result { is_true_of(board, line) }

  // So two rolls that are listed under one letter can be sewn together.
  claim every one in result {
    every other in result {
      one.band != other.band
        or one.position is none
        or other.position is none
        or apart(board.tolerance().formula, roll_on(one), roll_on(other)) <= board.tolerance().limit
    }
  }

  shown = board.letters()
  var lines = List<RollLine>()
  for index, band in board.bands() {
    invariant lines.map(line => roll_on(line)) == end_to_end(board.bands()[..index], [])
    invariant every line in lines { is_true_of(board, line) }

    for at, roll in band.rolls {
      invariant lines.map(line => roll_on(line))
        == end_to_end(board.bands()[..index], band.rolls[..at])

      lines.push(roll_line(shown[index], at + 1, roll))
    }
  }

  lines + board.pile().map(roll => roll_line("Unmatched", none, roll))
}

fn roll_line(band: Str, position: Int?, roll: Roll) -> RollLine {
  Lab { l, a, b } = roll.color
  RollLine { band, position, roll: roll.name, length: roll.length, l, a, b }
}

spec fn roll_on(line: RollLine) -> Roll {
  Roll { name: line.roll, length: line.length, color: Lab { l: line.l, a: line.a, b: line.b } }
}

spec fn is_true_of(board: Board, line: RollLine) -> Bool {
  position = line.position else return line.band == "Unmatched" and board.pile().has(roll_on(line))
  any index, band in board.bands() {
    line.band == board.letters()[index] and band.rolls.get(position - 1) == roll_on(line)
  }
}

// A line of the cutting list. An order that can't be cut has one line, which has only a note.
data CutLine {
  order: Text,
  band: Text = "",
  roll: Text = "",
  from: Meters? = none,
  to: Meters? = none,
  note: Text = "",
}

CutLine is Csv {
  order as "Order"
  band as "Band"
  roll as "Roll"
  from as "From (m)"
  to as "To (m)"
  note as "Note"
}

pub fn cuts(project: Project) -> Text {
  as_csv(cut_lines(project.board, project.orders).flat_map(lines => lines))
}

// A released order's slip has only its own lines of the cutting list.
pub fn slip(project: Project, id: Int) -> Text {
  at = project.orders.find_where(order => order.id == id) else panic("a slip is for a listed order")
  as_csv(cut_lines(project.board, project.orders)[at])
}

// The lines of each order. The claims use only what the cutting room sees: names, letters and
// meter marks.
fn cut_lines(board: Board, orders: [Order]) -> List<List<CutLine>> {
  proved require hold_their_needs(orders, board.bands()) and hold_apart(orders)
  claim result.size == orders.size
  claim every i, lines in result {
    every line in lines { line.order == orders[i].name }
  }

  // No length of fabric is on two lines, whether of two orders or of one.
  claim every i, lines in result {
    every j, other_lines in result {
      every m, one in lines {
        every n, other in other_lines { (i == j and m == n) or not overlap(one, other) }
      }
    }
  }

  // An order that the plan serves gets just what it needs, from rolls of the band that's named.
  claim every i, outcome in plan.plan(board, orders) {
    if outcome.band is some(band) {
      (every line in result[i] {
        line.band == board.letters()[band] and is_cut_from(line, board.bands()[band].rolls)
      }) and result[i].sum(line => meters_on(line)) == orders[i].need()
    } else {
      result[i].size == 1
        and result[i][0] == CutLine { order: orders[i].name, note: result[i][0].note }
    }
  }

  // A released order's lines are just the pieces that it holds. A planned one's have no note.
  claim every i, order in orders {
    if order.is_released_or_cut() {
      result[i].size == order.held.size and every at, piece in order.held {
        line = result[i][at]
        line.roll == piece.roll
          and line.from == piece.from
          and line.to == piece.to
          and line.note == "Released"
      }
    } else {
      every line in result[i] { line.from is none or line.note == "" }
    }
  }

  // Two rolls that are cut under one letter can be sewn together, even if it's for two orders.
  claim every lines in result {
    every other_lines in result {
      every one in lines {
        every other in other_lines { one.band != other.band or can_be_sewn(board, one, other) }
      }
    }
  }

  longest = plan.longest_unheld(board.bands(), orders)
  plan.plan(board, orders).map(outcome => lines_of(board.bands(), longest, outcome))
}

fn lines_of(bands: [Band], longest_unheld: Meters?, outcome: Outcome) -> List<CutLine> {
  order = outcome.order.name
  band = outcome.band
    else return [CutLine { order, note: report.verdict(bands, longest_unheld, outcome) }]
  shown = letters(bands)
  outcome.pieces.map(piece => CutLine {
    order,
    band: shown[band],
    roll: piece.roll,
    from: piece.from,
    to: piece.to,
    note: if outcome.order.is_released_or_cut() { "Released" } else { "" },
  })
}

spec fn overlap(one: CutLine, other: CutLine) -> Bool {
  one.roll == other.roll
    and one.from is some(one_from)
    and one.to is some(one_to)
    and other.from is some(other_from)
    and other.to is some(other_to)
    and one_from < other_to
    and other_from < one_to
}

spec fn is_cut_from(line: CutLine, rolls: [Roll]) -> Bool {
  line.from is some(from)
    and line.to is some(to)
    and any roll in rolls { roll.name == line.roll and 0 <= from < to <= roll.length }
}

// A line that has only a note names no roll.
spec fn can_be_sewn(board: Board, one: CutLine, other: CutLine) -> Bool {
  one.from is none or other.from is none or any band in board.bands() {
    is_cut_from(one, band.rolls)
      and is_cut_from(other, band.rolls)
      and all_match(board.tolerance(), band.rolls)
  }
}

spec fn meters_on(line: CutLine) -> Meters { (line.to else 0) - (line.from else 0) }

fn as_csv<Line: Csv>(lines: [Line]) -> Text {
  var sheet = csv.Writer.for_people(',')
  sheet.write_header<Line>()
  for line in lines {
    sheet.write_record(line) catch _ { panic("each field of a line fits in a cell") }
  }

  sheet.take_text()
}
