// A shade band is one column of the board: some rolls, in the order that they'll be cut.
import ./color { Lab, Reading }
import ./cutting { are_left_of }
import ./piece { Piece }
import ./roll { Meters, Roll, is_named }

// A letter by its place in the alphabet, where A is 0. It needn't be a band's place on the board.
pub type Letter = Size

// A band that has been accepted keeps the letter that it had then, and is left as it is when the
// others are proposed again.
pub data Band { rolls: List<Roll>, kept_letter: Letter? = none }

pub fn Band.is_accepted(self) -> Bool { @kept_letter is not none }

// This is the same band, with the same letter kept, though some of its rolls may have left.
pub spec fn Band.is_remnant_of(self, before: Band) -> Bool {
  @kept_letter == before.kept_letter and every roll in @rolls { is_named(before.rolls, roll.name) }
}

// This is the same band, with the same letter kept, once these pieces have been cut out of it.
pub spec fn Band.is_left_of(self, before: Band, cut: [Piece]) -> Bool {
  @kept_letter == before.kept_letter and are_left_of(@rolls, before.rolls, cut)
}

pub fn Band.length(self) -> Meters {
  claim result.units == @rolls.sum(roll => roll.length.units)

  @rolls.sum(roll => roll.length)
}

// The average L* of its rolls, which decides where it stands on the board.
pub fn Band.lightness(self) -> Reading {
  // It's rounded to the nearest hundredth.
  claim 2 * (result.units * @rolls.size - @rolls.sum(roll => roll.color.l.units)).abs()
    <= @rolls.size

  @rolls.sum(roll => roll.color.l).div(max(@rolls.size, 1), :half_even)
}

pub fn is_kept(bands: [Band], letter: Letter) -> Bool {
  bands.any(band => band.kept_letter == letter)
}

pub spec fn keep_different_letters(bands: [Band]) -> Bool {
  every letter: Letter { bands.count(band => band.kept_letter == letter) <= 1 }
}

// Each band's letter. Those that aren't accepted take, in order, the first letters that are free.
pub fn lettering(bands: [Band]) -> List<Letter> {
  claim result.size == bands.size and is_lettering(bands, result)

  kept = Set.of(bands.filter_map(band => band.kept_letter))
  var given = List<Letter>(), next: Letter = 0
  for at, band in bands {
    invariant given.size == at and is_lettering(bands, given)

    // Every letter before `next` is taken, and from there on only the kept ones are.
    invariant every letter in 0..next { is_taken(bands, given, letter) }
    invariant every letter in given { letter < next or is_kept(bands, letter) }

    if band.kept_letter is some(letter) {
      given.push(letter)
      continue
    }

    while kept.has(next) {
      invariant every letter in 0..next { is_taken(bands, given, letter) }

      next += 1
    }

    given.push(next)
    next += 1
  }

  given
}

// These are the right letters for the first of the bands.
spec fn is_lettering(bands: [Band], given: [Letter]) -> Bool {
  given.size <= bands.size and every i, letter in given {
    if bands[i].is_accepted() {
      bands[i].kept_letter == letter
    } else {
      not is_taken(bands, given[..i], letter)
        and every earlier in 0..letter { is_taken(bands, given[..i], earlier) }
    }
  }
}

spec fn is_taken(bands: [Band], given: [Letter], letter: Letter) -> Bool {
  is_kept(bands, letter) or given.has(letter)
}

// Each band's letter, as the page and the downloads write it.
pub fn letters(bands: [Band]) -> List<Text> {
  claim result.size == bands.size
  claim every i, letter in lettering(bands) { number_of(result[i]) == letter + 1 }

  // No two bands share a letter.
  claim if keep_different_letters(bands) {
    every i, one in result {
      every j, other in result { i == j or one != other }
    }
  }

  lettering(bands).map(letter => spelled(letter))
}

// Letters run as a spreadsheet's columns do: A to Z, and then AA.
fn spelled(letter: Letter) -> Text {
  claim number_of(result) == letter + 1

  last = "{Char(u8('A') + u8(letter % 26))}"
  if letter < 26 { last } else { spelled(letter / 26 - 1) + last }
}

// A is 1, Z is 26 and AA is 27.
spec fn number_of(text: [u8]) -> Int {
  last = text.last() else return 0
  26 * number_of(text[..text.size - 1]) + Int(last) - Int('A') + 1
}

expect [0, 1, 25, 26, 27, 52].map(letter => spelled(letter)) == ["A", "B", "Z", "AA", "AB", "BA"]
