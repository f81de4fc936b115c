// The made-up lot of indigo twill that a first visit shows.
import ./board { Board }
import ./color { Tolerance }
import ./paste
import ./plan { Order }
import ./project { Project }
import ./roll { Roll }
import ./stock { no_stock }

const readings: [u8] = embed "sample.csv"

const rolls: List<Roll> = paste.read(readings.utf8_lossy(), no_stock).rolls

pub const orders: List<Order> = [
  Order { id: 1, name: "Chore coats", garments: 160, each: 2.6 },
  Order { id: 2, name: "Work trousers", garments: 260, each: 1.5 },
  Order { id: 3, name: "Boiler suits", garments: 140, each: 3.4 },
  Order { id: 4, name: "Overshirts", garments: 150, each: 2.1 },
  Order { id: 5, name: "Aprons", garments: 150, each: 0.9 },
  Order { id: 6, name: "Tote bags", garments: 200, each: 0.6 },
]

pub fn project() -> Project { Project(board(), orders: orders) }

fn board() -> Board {
  tolerance = Tolerance { formula: :cmc, limit: 1 }
  var board = Board.empty(tolerance)
  for roll in rolls { board.add(roll) }
  board.regroup(tolerance) catch _ { panic("a new board has no accepted band") }
  board
}

// Whether these are the sample's rolls, however they've been arranged.
pub fn is_lot(others: [Roll]) -> Bool {
  others.size == rolls.size and others.all(roll => rolls.has(roll))
}
