// The searches ask for the same distances many times, so these are worked out once. The searches
// know a roll by its index here.
import ./color { Distance }
import ./formulas { Formula }
import ./roll { Roll, apart }

pub type Distances { pub readonly rolls: List<Roll>, table: List<List<Distance>> }

// The rolls are put from light to dark, so no search depends on the order that they came in.
pub fn Distances.new(formula: Formula, unsorted: [Roll]) -> Distances {
  rolls = unsorted.sorted_by(roll => (-roll.color.l, roll.name[..]))
  table = List.filled_by(rolls.size, i => rolls[..i].map(other => apart(formula, rolls[i], other)))
  Distances { rolls, table }
}

pub fn Distances.between(self, one: Size, other: Size) -> Distance {
  if one == other { 0 } else { @table[max(one, other)][min(one, other)] }
}

pub fn Distances.indexes(self) -> List<Size> { List.filled_by(@rolls.size, i => i) }

pub fn Distances.names(self, indexes: [Size]) -> List<Text> { indexes.map(i => @rolls[i].name) }
