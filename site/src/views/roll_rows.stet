// What the two tables of rolls have in common.
import fields
import extra/data_table { Column }
import ../rules/color { Lab, Reading }
import ../rules/lens { Lens }
import ../rules/roll { Meters, Roll }

// Each table has one column of its own, which shows `note`.
pub data RollRow { name: Text, length: Meters, l: Reading, a: Reading, b: Reading, note: Text }
pub RollRow is fields.Fields

pub fn RollRow.new(roll: Roll, note: Str) -> RollRow {
  Lab { l, a, b } = roll.color
  RollRow { name: roll.name, length: roll.length, l, a, b, note }
}

pub fn columns(last: Column) -> List<Column> {
  [
    data_table.column("name", "Roll"),
    data_table.column("length", "Length (m)", width: 120, numeric: true),
    data_table.column("l", "L*", width: 84, numeric: true),
    data_table.column("a", "a*", width: 84, numeric: true),
    data_table.column("b", "b*", width: 84, numeric: true),
    last,
  ]
}

pub view Chip(roll: Roll, lens: Lens) {
  <span class="chip-swatch fabric" style.background-color="{lens.show(roll.color)}"></span>
}
