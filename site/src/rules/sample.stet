// The made-up lot of indigo twill that a first visit shows.
import ./board { Board }
import ./color { Tolerance }
import ./paste
import ./project { Project }
import ./roll { Roll }

const readings: [u8] = embed "sample.csv"

const rolls: List<Roll> = paste.read(readings.utf8_lossy(), []).rolls

pub fn project() -> Project { Project { board: board() } }

fn board() -> Board {
  tolerance = Tolerance { formula: :cmc, limit: 1 }
  var board = Board.empty(tolerance)
  for roll in rolls { board.add(roll) }
  board.regroup(tolerance) catch _ { panic("a new board has no accepted band") }
  board
}

// Whether these are the sample's rolls, however they've been arranged.
pub fn is_lot(others: [Roll]) -> Bool {
  others.size == rolls.size and others.all(roll => rolls.has(roll))
}
