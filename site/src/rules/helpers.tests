import ./board { Board }
import ./color { Lab, Lightness, Tolerance }
import ./roll { Length, Roll }

// Under this tolerance, two grays are as far apart as their L* readings are.
pub const within_one = Tolerance { formula: :cie76, limit: 1 }

pub fn gray(name: Str, l: Lightness, length: Length = 50) -> Roll {
  Roll { name, length, color: Lab { l, a: 0, b: 0 } }
}

pub fn names(rolls: [Roll]) -> Text { rolls.map(roll => roll.name).join(" ") }

pub fn piled(rolls: [Roll]) -> Board {
  var board = Board.empty(within_one)
  for roll in rolls { board.add(roll) }
  board
}

// A board in a line, such as "a b | c / d", where d is in the pile.
pub fn sketch(board: Board) -> Text {
  "{board.bands().map(band => names(band.rolls)).join(" | ")} / {names(board.pile())}".trim()
}
