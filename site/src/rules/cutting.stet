// What becomes of a band's rolls, and of the marks on them, when pieces are cut out.
import ./piece { Piece, are_apart, length_of, length_on, lie_within, meters_on, share_fabric }
import ./roll { Length, Meters, Roll }

// A roll that has nothing left is gone.
pub fn what_is_left(rolls: [Roll], cut: [Piece]) -> List<Roll> {
  claim are_left_of(result, rolls, cut)
  claim every name: Text {
    result.count(roll => roll.name == name) <= rolls.count(roll => roll.name == name)
  }

  var left = List<Roll>()
  for at, roll in rolls {
    invariant every name: Text {
      left.count(other => other.name == name) <= rolls[..at].count(other => other.name == name)
    }

    if Length.of(roll.length - meters_on(roll.name, cut)) is some(length) {
      left.push(Roll { ..roll, length })
    }
  }

  left
}

// Each roll is shorter by just its own pieces, and no other roll has come or gone.
pub spec fn are_left_of(left: [Roll], rolls: [Roll], cut: [Piece]) -> Bool {
  (every rest in left {
    any roll in rolls { is_left_of(rest, roll, cut) }
  })
    and every roll in rolls {
      roll.length <= length_on(roll.name, cut) or any rest in left { is_left_of(rest, roll, cut) }
    }
}

pub spec fn is_left_of(rest: Roll, roll: Roll, cut: [Piece]) -> Bool {
  rest.name == roll.name
    and rest.color == roll.color
    and rest.length == roll.length - length_on(roll.name, cut)
}

// The same fabric as these pieces, by the marks that it has once others have been cut out.
pub fn moved_down(pieces: [Piece], cut: [Piece]) -> List<Piece> {
  proved require are_apart(cut)
  claim are_moved_down(result, pieces, cut) and length_of(result) == length_of(pieces)

  var moved = List<Piece>()
  for piece in pieces {
    // No more is cut before a mark than lies before it, so no mark goes below 0.
    proof fits_between(piece.roll, 0, piece.from, cut)
    gone = meters_before(piece, cut)
    moved.push(Piece { ..piece, from: piece.from - gone, to: piece.to - gone })
  }

  moved
}

fn meters_before(piece: Piece, cut: [Piece]) -> Meters {
  claim result == length_between(piece.roll, 0, piece.from, cut)

  cut.sum(other => if other.roll == piece.roll and other.to <= piece.from {
    other.length()
  } else {
    0
  })
}

pub spec fn are_moved_down(moved: [Piece], pieces: [Piece], cut: [Piece]) -> Bool {
  moved.size == pieces.size and every i, piece in pieces { is_moved_down(moved[i], piece, cut) }
}

// Both of its marks are lower by all that was cut from its roll before it.
spec fn is_moved_down(moved: Piece, piece: Piece, cut: [Piece]) -> Bool {
  gone = length_between(piece.roll, 0, piece.from, cut)
  moved.roll == piece.roll and moved.from == piece.from - gone and moved.to == piece.to - gone
}

spec fn length_between(roll: Str, from: Meters, to: Meters, pieces: [Piece]) -> Meters {
  pieces.sum(piece => {
    if piece.roll == roll and from <= piece.from and piece.to <= to {
      piece.to - piece.from
    } else {
      0
    }
  })
}

// Each cut piece lies on one side or the other of a piece that it doesn't overlap.
proof fn splits_around(piece: Piece, from: Meters, to: Meters, cut: [Piece]) {
  require from <= piece.from and piece.to <= to and every other in cut { not piece.overlaps(other) }
  claim length_between(piece.roll, from, to, cut)
    == length_between(piece.roll, from, piece.from, cut)
      + length_between(piece.roll, piece.to, to, cut)

  if not cut.is_empty() { splits_around(piece, from, to, cut[1..]) }
}

// No more is cut from between two marks than lies between them.
proof fn fits_between(roll: Str, from: Meters, to: Meters, cut: [Piece]) {
  require from <= to and are_apart(cut)
  claim 0 <= length_between(roll, from, to, cut) <= to - from

  if cut.first() is some(first) {
    if first.roll == roll and from <= first.from and first.to <= to {
      // The other pieces lie on one side of the first or the other, and fit there.
      splits_around(first, from, to, cut[1..])
      fits_between(roll, from, first.from, cut[1..])
      fits_between(roll, first.to, to, cut[1..])
    } else {
      fits_between(roll, from, to, cut[1..])
    }
  }
}

// So a piece that's moved down still ends before any later mark, once that's moved down too.
proof fn stays_before(piece: Piece, mark: Meters, cut: [Piece]) {
  require piece.to <= mark and are_apart(cut) and every other in cut { not piece.overlaps(other) }
  claim piece.to - length_between(piece.roll, 0, piece.from, cut)
    <= mark - length_between(piece.roll, 0, mark, cut)

  splits_around(piece, 0, mark, cut)
  fits_between(piece.roll, piece.to, mark, cut)
}

pub proof fn stay_apart(
  these: [Piece],
  moved: [Piece],
  those: [Piece],
  also_moved: [Piece],
  cut: [Piece],
) {
  require are_apart(cut) and not share_fabric(these, cut) and not share_fabric(those, cut)
  require are_moved_down(moved, these, cut) and are_moved_down(also_moved, those, cut)
  claim every i, one in these {
    every j, other in those { one.overlaps(other) or not moved[i].overlaps(also_moved[j]) }
  } by {
    if one.to <= other.from { stays_before(one, other.from, cut) }
    if other.to <= one.from { stays_before(other, one.from, cut) }
  }
}

pub proof fn stay_on(pieces: [Piece], moved: [Piece], rolls: [Roll], left: [Roll], cut: [Piece]) {
  require are_apart(cut)
    and not share_fabric(pieces, cut)
    and every roll in rolls { lie_within(cut, roll) }
  require are_moved_down(moved, pieces, cut) and are_left_of(left, rolls, cut)
  require every piece in pieces { piece.is_on(rolls) }
  claim every i, piece in moved { piece.is_on(left) } by {
    if rolls.first_where(roll => roll.name == piece.roll and pieces[i].to <= roll.length)
        is some(roll) {
      stays_before(pieces[i], roll.length, cut)
    }
  }
}
