// A piece is what an order is promised: a length of one roll, between two meter marks.
import ./roll { Length, Meters, Roll }

// Marks count from the start of what's left of a roll.
pub type Mark = Meters where 0 <= it <= 100_000

pub data Piece { roll: Text, from: Mark, to: Mark } where from < to

pub fn Piece.length(self) -> Meters { @to - @from }

pub fn Piece.overlaps(self, other: Piece) -> Bool {
  @roll == other.roll and @from < other.to and other.from < @to
}

// It's a piece of one of these rolls, and doesn't run past its end.
pub fn Piece.is_on(self, rolls: [Roll]) -> Bool {
  rolls.any(roll => roll.name == @roll and @to <= roll.length)
}

pub spec fn Piece.is_part_of(self, pieces: [Piece]) -> Bool {
  any whole in pieces {
    @roll == whole.roll and whole.from <= @from and @to <= whole.to
  }
}

pub fn total(pieces: [Piece]) -> Meters { pieces.sum(piece => piece.length()) }

pub fn meters_on(roll: Str, pieces: [Piece]) -> Meters {
  pieces.sum(piece => if piece.roll == roll { piece.length() } else { 0 })
}

// No length of fabric is in two of these pieces.
pub spec fn are_apart(pieces: [Piece]) -> Bool {
  every i, one in pieces {
    every j, other in pieces { i == j or not one.overlaps(other) }
  }
}

pub spec fn share_fabric(these: [Piece], those: [Piece]) -> Bool {
  any one in these {
    any other in those { one.overlaps(other) }
  }
}

// The pieces of these rolls that lie around the held ones, in the rolls' order.
pub fn around(rolls: [Roll], held: [Piece]) -> List<Piece> {
  var free = List<Piece>()
  for roll in rolls { free.extend(gaps(roll, held)) }
  free
}

fn gaps(roll: Roll, held: [Piece]) -> List<Piece> {
  var found = List<Piece>(), from: Mark = 0
  for piece in held.filter(piece => piece.roll == roll.name).sorted_by(piece => piece.from) {
    if from < piece.from { found.push(Piece { roll: roll.name, from, to: piece.from }) }
    from = piece.to
  }

  if from < roll.length { found.push(Piece { roll: roll.name, from, to: roll.length }) }
  found
}

// Divides these pieces into their first `need` meters, and the rest.
pub fn divide(pieces: [Piece], need: Meters) -> (List<Piece>, List<Piece>) {
  proved require are_apart(pieces) and 0 <= need <= total(pieces)
  claim total(result.0) == need and total(result.1) == total(pieces) - need
  claim are_apart(result.0) and are_apart(result.1) and not share_fabric(result.0, result.1)
  claim every piece in result.0 { piece.is_part_of(pieces) }
  claim every piece in result.1 { piece.is_part_of(pieces) }

  var wanted = need
  for at, piece in pieces {
    if wanted == 0 { return (pieces[..at], pieces[at..]) }
    if wanted < piece.length() {
      mark = piece.from + wanted
      return (
        pieces[..at] + [Piece { ..piece, to: mark }],
        [Piece { ..piece, from: mark }] + pieces[at + 1..],
      )
    }

    wanted -= piece.length()
  }

  (pieces, [])
}

// These rolls once the pieces have been cut out of them. One that has nothing left is gone.
pub fn what_is_left(rolls: [Roll], cut: [Piece]) -> List<Roll> {
  rolls.filter_map(roll => {
    Roll { ..roll, length: try Length.of(roll.length - meters_on(roll.name, cut)) }
  })
}

// The same fabric, by its marks once other pieces have been cut out of its roll.
pub fn Piece.after_cutting(self, cut: [Piece]) -> Piece {
  gone = meters_between(@roll, 0, @from, cut)
  Piece { ..self, from: @from - gone, to: @to - gone }
}

fn meters_between(roll: Str, from: Meters, to: Meters, pieces: [Piece]) -> Meters {
  pieces.sum(piece => {
    if piece.roll == roll and from <= piece.from and piece.to <= to { piece.length() } else { 0 }
  })
}
