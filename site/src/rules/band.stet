// A shade band is one column of the board: some rolls, in the order that they'll be cut.
import ./color { Lab, Reading }
import ./roll { Meters, Roll }

// A band that has been accepted is left as it is when the others are proposed again.
pub data Band { rolls: List<Roll>, is_accepted: Bool = false }

pub fn Band.length(self) -> Meters {
  claim result.units == @rolls.sum(roll => roll.length.units)

  @rolls.sum(roll => roll.length)
}

// The average L* of its rolls, which decides where it stands on the board.
pub fn Band.lightness(self) -> Reading {
  // It's rounded to the nearest hundredth.
  claim 2 * (result.units * @rolls.size - @rolls.sum(roll => roll.color.l.units)).abs()
    <= @rolls.size

  @rolls.sum(roll => roll.color.l).div(max(@rolls.size, 1), :half_even)
}

// Bands are lettered from the lightest, as a spreadsheet's columns are: A to Z, and then AA.
pub fn letter(index: Size) -> Text {
  claim number_of(result) == index + 1

  last = "{Char(u8('A') + u8(index % 26))}"
  if index < 26 { last } else { letter(index / 26 - 1) + last }
}

// No two bands share a letter.
pub proof fn letters_differ(one: Size, other: Size) {
  claim (letter(one) == letter(other)) == (one == other)
}

// A is 1, Z is 26 and AA is 27.
pub spec fn number_of(letters: [u8]) -> Int {
  last = letters.last() else return 0
  26 * number_of(letters[..letters.size - 1]) + Int(last) - Int('A') + 1
}

expect [0, 1, 25, 26, 27, 52].map(index => letter(index)) == ["A", "B", "Z", "AA", "AB", "BA"]
