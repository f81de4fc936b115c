import ./board { Board }
import ./color { Lab, Lightness, Reading, Tolerance }
import ./paste { Pasted }
import ./piece { Piece }
import ./plan { Order }
import ./report { meters }
import ./roll { Length, Meters, Roll }
import ./stock { Stock, no_stock }

// Under this tolerance, two grays are as far apart as their L* readings are.
pub const within_one = Tolerance { formula: :cie76, limit: 1 }

pub fn gray(name: Str, l: Lightness, length: Length = 50) -> Roll {
  Roll { name, length, color: Lab { l, a: 0, b: 0 } }
}

pub fn names(rolls: [Roll]) -> Text { rolls.map(roll => roll.name).join(" ") }

pub fn piled(rolls: [Roll]) -> Board {
  var board = Board.empty(within_one)
  for roll in rolls { board.add(roll) }
  board
}

// A band for each list of lengths, from light to dark. Its rolls are named a, b, c and so on.
pub fn banded(lengths: [List<Length>]) -> Board {
  var board = Board.empty(within_one)
  for index, band in lengths {
    for at, length in band {
      name = "{Char(u8('a') + u8(board.rolls().size))}"
      board.add(gray(name, Reading(90 - 2 * index), length: length))
      board.move(name, if at == 0 { :new_band } else { :band(index) }, at) catch _ {
        panic("a band's rolls are all one gray")
      }
    }
  }

  board
}

// Some pieces in a line, such as "a 0-40, b 2.5-30".
pub fn marks(pieces: [Piece]) -> Text {
  parts = pieces.map(piece => "{piece.roll} {meters(piece.from)}-{meters(piece.to)}")
  parts.join(", ").replace("\u{a0}m", "")
}

// The roll that most pasted lines in the tests give.
pub const a1 = Roll { name: "A1", length: 52.5, color: Lab { l: 41.2, a: -3.1, b: -20.4 } }

// Reads a paste that starts a new board.
pub fn read_afresh(text: Str) -> Pasted { paste.read(text, no_stock) }

// These rolls, with no orders and no earlier names.
pub fn stock_of(rolls: [Roll]) -> Stock { Stock { ..no_stock, rolls } }

// An order that has a meter of each of these rolls.
pub fn order_on(rolls: [Text], name: Str = "Coats") -> Order {
  held = rolls.map(roll => Piece { roll, from: 0, to: 1 })
  Order { id: 1, name, garments: 1, each: 1, held }
}

pub fn complaints(text: Str) -> List<Text> {
  read_afresh(text).problems.map(problem => "{problem.line}: {problem.message}")
}

// A board in a line, such as "a b | c / d", where d is in the pile.
pub fn sketch(board: Board) -> Text {
  "{board.bands().map(band => names(band.rolls)).join(" | ")} / {names(board.pile())}".trim()
}

type Offset = Int where 0 <= it <= 24

// The recipe for a generated roll. All are near one blue, so that some match and some don't.
pub data Dyeing { l: Offset, a: Offset, b: Offset, length: Offset }

pub fn dyed(recipes: [Dyeing]) -> List<Roll> {
  List.filled_by(recipes.size, i => {
    Dyeing { l, a, b, length } = recipes[i]
    color = Lab {
      l: Reading.units(4000 + 10 * l),
      a: Reading.units(5 * a),
      b: Reading.units(5 * b - 2000),
    }

    Roll { name: "r{i}", length: Meters.units(1000 + 333 * length), color }
  })
}
