// A shade band is one column of the board: some rolls, in the order that they'll be cut.
import ./color { Lab, Reading }
import ./roll { Meters, Roll }

// A band that has been accepted is left as it is when the others are proposed again.
pub data Band { rolls: List<Roll>, is_accepted: Bool = false }

pub fn Band.length(self) -> Meters { @rolls.sum(roll => roll.length) }

// The average L* of its rolls, which decides where it stands on the board.
pub fn Band.lightness(self) -> Reading {
  @rolls.sum(roll => roll.color.l).div(max(@rolls.size, 1), :half_even)
}

// Bands are lettered from the lightest, as a spreadsheet's columns are: A to Z, and then AA.
pub fn letter(index: Size) -> Text {
  last = "{Char(u8('A') + u8(index % 26))}"
  if index < 26 { last } else { letter(index / 26 - 1) + last }
}

expect [0, 1, 25, 26, 27, 52].map(index => letter(index)) == ["A", "B", "Z", "AA", "AB", "BA"]
