// What became of a name that a roll has had. The lab's sheets may still use it.
//
// Any earlier name is kept out of a paste, but a person can still give it to another roll. The name
// that a roll was cut under counts for more, as does a cut roll's present name: no other roll can
// be given it, and no paste can lengthen a roll of that name. That's why a save has two records,
// the project's `earlier_names` and each cut piece's `cut_as`. Ask a NameHistory, which has both.
import ./fields { without_capitals }
import ./piece { Piece, are_renamed }
import ./plan { Order }
import ./report
import ./roll { Roll }

// The roll that's now called `roll` once had this name.
pub data EarlierName { name: Text, roll: Text }

// Each fate is under its name without its capitals.
pub type NameHistory { cut_orders: [Order], fates: Map<Text, Fate> }

data Fate { cuts: List<Cut> = [], now_called: Set<Text> = Set() }

// The cut order at this position used the roll that's now called `roll`.
data Cut { order: Size, roll: Text }

pub fn NameHistory.new(cut_orders: [Order], earlier_names: [EarlierName]) -> NameHistory {
  claim every earlier in earlier_names { result.has(earlier.name) }

  var fates = Map<Text, Fate>()
  for earlier in earlier_names {
    fates.get_or_insert(without_capitals(earlier.name), Fate {}).now_called.add(earlier.roll)
  }

  for at, order in cut_orders {
    for piece in order.held {
      cut = Cut { order: at, roll: piece.roll }
      fates.get_or_insert(without_capitals(piece.roll), Fate {}).cuts.push(cut)
      if piece.cut_as is some(name) {
        edit fate = fates.get_or_insert(without_capitals(name), Fate {})
        fate.cuts.push(cut)

        // An older save has no other record of this rename.
        fate.now_called.add(piece.roll)
      }
    }
  }

  NameHistory { cut_orders, fates }
}

pub spec fn NameHistory.has(self, name: Str) -> Bool { @fates.has(without_capitals(name)) }

// Fabric that had this name, in any capitals, has been cut or renamed.
pub fn NameHistory.is_spent(self, name: Str) -> Bool {
  claim result == @has(name)

  @fates.has(without_capitals(name))
}

// The orders that were cut from a roll that had this name then, or has it now, in any capitals.
pub fn NameHistory.cut_for(self, name: Str, except_roll: Str? = none) -> List<Order> {
  fate = @fates.get(without_capitals(name)) else return []
  positions = Set.of(fate.cuts.filter(cut => cut.roll != except_roll).map(cut => cut.order))
  positions.map(at => @cut_orders[at])
}

// Says why a name is spent. `board` has the rolls that are still there, by their names.
pub fn NameHistory.what_became_of(self, name: Str, board: Map<Text, Roll>) -> Text {
  fate = @fates.get(without_capitals(name)) else panic("the name is spent")
  var sentences = List<Text>()
  if not fate.cuts.is_empty() {
    sentences.push("{name} has been cut for {report.named(@cut_for(name))}.")
  }

  for present in fate.now_called {
    if board.has(present) {
      sentences.push("{name} is now called {present}.")
    } else if sentences.is_empty() {
      sentences.push("{name} was renamed to {present}, which has been cut.")
    }
  }

  sentences.join(" ")
}

// After a rename, the name that was given up is remembered, and so is each that came before it.
pub fn after_rename(earlier_names: [EarlierName], name: Str, new_name: Str) -> List<EarlierName> {
  claim result.has(EarlierName { name, roll: new_name })
  claim every earlier in earlier_names {
    result.has(
      if earlier.roll == name { EarlierName { ..earlier, roll: new_name } } else { earlier }
    )
  }

  var remembered = earlier_names.map(earlier => {
    if earlier.roll == name { EarlierName { ..earlier, roll: new_name } } else { earlier }
  })

  given_up = EarlierName { name, roll: new_name }
  if not remembered.has(given_up) { remembered.push(given_up) }
  remembered
}

// Cut pieces follow their roll's rename too, but none forgets the name that it was cut under.
pub fn renamed_after_cutting(pieces: [Piece], name: Str, new_name: Str) -> List<Piece> {
  claim are_renamed(result, pieces, name, new_name)
  claim every at, was in pieces {
    (result[at].cut_as else result[at].roll) == (was.cut_as else was.roll)
  }

  pieces.map(piece => {
    if piece.roll != name { return piece }
    Piece { ..piece, roll: new_name, cut_as: piece.cut_as else piece.roll }
  })
}
