// A piece is what an order is promised: a length of one roll, between two meter marks.
import ./roll { Meters, Roll }

// Marks count from the start of what's left of a roll.
pub type Mark = Meters where 0 <= it <= 100_000

// `cut_as` is the name that the roll had when this piece was cut, if it's been renamed since. Only
// name_history.stet reads it or sets it.
pub data Piece { roll: Text, from: Mark, to: Mark, cut_as: Text? = none } where from < to

pub fn Piece.length(self) -> Meters { @to - @from }

pub fn Piece.overlaps(self, other: Piece) -> Bool {
  @roll == other.roll and @from < other.to and other.from < @to
}

// It's a piece of one of these rolls, and doesn't run past its end.
pub fn Piece.is_on(self, rolls: [Roll]) -> Bool {
  rolls.any(roll => roll.name == @roll and @to <= roll.length)
}

pub spec fn Piece.is_part_of(self, pieces: [Piece]) -> Bool {
  any whole in pieces {
    @roll == whole.roll and whole.from <= @from and @to <= whole.to
  }
}

pub spec fn length_of(pieces: [Piece]) -> Meters { pieces.sum(piece => piece.to - piece.from) }

pub spec fn length_on(roll: Str, pieces: [Piece]) -> Meters {
  pieces.sum(piece => if piece.roll == roll { piece.to - piece.from } else { 0 })
}

pub fn total(pieces: [Piece]) -> Meters {
  claim result == length_of(pieces)

  pieces.sum(piece => piece.length())
}

pub fn meters_on(roll: Str, pieces: [Piece]) -> Meters {
  claim result == length_on(roll, pieces)

  pieces.sum(piece => if piece.roll == roll { piece.length() } else { 0 })
}

// The same fabric as these pieces, once the roll that had this name has the new one.
pub fn renamed(pieces: [Piece], name: Str, new_name: Str) -> List<Piece> {
  claim are_renamed(result, pieces, name, new_name)

  pieces.map(piece => if piece.roll == name { Piece { ..piece, roll: new_name } } else { piece })
}

pub spec fn are_renamed(after: [Piece], before: [Piece], name: Str, new_name: Str) -> Bool {
  after.size == before.size and every at, was in before {
    after[at].roll == (if was.roll == name { new_name } else { was.roll })
      and after[at].from == was.from
      and after[at].to == was.to
  }
}

// No length of fabric is in two of these pieces.
pub spec fn are_apart(pieces: [Piece]) -> Bool {
  every i, one in pieces {
    every j, other in pieces { i == j or not one.overlaps(other) }
  }
}

pub spec fn share_fabric(these: [Piece], those: [Piece]) -> Bool {
  any one in these {
    any other in those { one.overlaps(other) }
  }
}

// The pieces of these rolls that lie around the held ones, in the rolls' order.
pub fn around(rolls: [Roll], held: [Piece]) -> List<Piece> {
  proved require are_apart(held) and names_differ(rolls)
  proved require every roll in rolls { lie_within(held, roll) }
  claim are_apart(result) and not share_fabric(result, held)
  claim every piece in result { piece.is_on(rolls) }
  claim length_of(result) == rolls.sum(roll => roll.length - length_on(roll.name, held))

  var free = List<Piece>()
  for at, roll in rolls {
    invariant every piece in free { piece.is_on(rolls[..at]) }

    free.extend(gaps(roll, held))
  }

  free
}

fn gaps(roll: Roll, held: [Piece]) -> List<Piece> {
  proved require are_apart(held) and lie_within(held, roll)
  claim are_apart(result) and not share_fabric(result, held)
  claim every piece in result { piece.roll == roll.name and piece.to <= roll.length }
  claim length_of(result) == roll.length - length_on(roll.name, held)

  own = in_order(roll.name, held)
  var found = List<Piece>(), from: Mark = 0
  for at, piece in own {
    invariant from == if at == 0 { 0 } else { own[at - 1].to }
    invariant length_of(found) + length_of(own[..at]) == from
    invariant every gap in found { gap.roll == roll.name and gap.to <= from }

    if from < piece.from { found.push(Piece { roll: roll.name, from, to: piece.from }) }
    from = piece.to
  }

  if from < roll.length { found.push(Piece { roll: roll.name, from, to: roll.length }) }
  found
}

// The pieces of one roll, from its start to its end.
fn in_order(roll: Str, pieces: [Piece]) -> List<Piece> {
  proved require are_apart(pieces)
  claim every piece in result { piece.roll == roll and pieces.has(piece) }
  claim every piece in pieces { piece.roll != roll or result.has(piece) }
  claim every j in 0..result.size {
    every i in 0..j { result[i].to <= result[j].from }
  }

  claim length_of(result) == length_on(roll, pieces)

  pieces.filter(piece => piece.roll == roll).sorted_by(piece => piece.from)
}

// None of these pieces runs past the end of this roll.
pub spec fn lie_within(pieces: [Piece], roll: Roll) -> Bool {
  every piece in pieces { piece.roll != roll.name or piece.to <= roll.length }
}

pub spec fn names_differ(rolls: [Roll]) -> Bool {
  every i, one in rolls {
    every j, other in rolls { i == j or one.name != other.name }
  }
}

// Divides these pieces into their first `need` meters, and the rest.
pub fn divide(pieces: [Piece], need: Meters) -> (List<Piece>, List<Piece>) {
  proved require are_apart(pieces) and 0 <= need <= length_of(pieces)
  claim length_of(result.0) == need and length_of(result.1) == length_of(pieces) - need
  claim are_apart(result.0) and are_apart(result.1) and not share_fabric(result.0, result.1)
  claim every piece in result.0 { piece.is_part_of(pieces) }
  claim every piece in result.1 { piece.is_part_of(pieces) }

  var wanted = need
  for at, piece in pieces {
    invariant 0 <= wanted == need - length_of(pieces[..at])

    if wanted == 0 { return (pieces[..at], pieces[at..]) }
    if wanted < piece.length() {
      mark = piece.from + wanted
      return (
        pieces[..at] + [Piece { ..piece, to: mark }],
        [Piece { ..piece, from: mark }] + pieces[at + 1..],
      )
    }

    wanted -= piece.length()
  }

  (pieces, [])
}
