// The made-up lot of indigo twill that a first visit shows.
import ./board { Board }
import ./color { Tolerance }
import ./paste
import ./project { Project }

const readings: [u8] = embed "sample.csv"

pub fn text() -> Text { readings.utf8_lossy() }

pub fn project() -> Project { Project { board: board() } }

fn board() -> Board {
  tolerance = Tolerance { formula: :cmc, limit: 1 }
  var board = Board.empty(tolerance)
  for roll in paste.read(text(), []).rolls { board.add(roll) }
  board.regroup(tolerance) catch _ { panic("a new board has no accepted band") }
  board
}
