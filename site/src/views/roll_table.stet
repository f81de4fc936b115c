// Every roll in one table, to search and sort.
import extra/data_table { DataTable }
import ../desk
import ../rules/report
import ./roll_dialog
import ./roll_rows { Chip, RollRow }

pub view RollTable() {
  live rows = desk.rolls.map(roll => RollRow(roll, report.whereabouts(desk.board, roll.name)))
  live columns = roll_rows.columns(data_table.column("note", "Place", filter: true))
  live table = data_table.table(@rows, row => row.name, @columns, is_paged: false)

  <div class="roll-table">
    <DataTable table={@table} label="Rolls" cards={false} style.max-height="calc(100dvh - 17rem)">
      view cell(row, field) {
        if field == "name" and desk.board.find(row.name) is some(roll) {
          <Chip roll={roll} lens={desk.lens}/>
          <button class="link" on.click={roll_dialog.open(row.name)}>{row.name}</button>
        } else {
          "{@table.cell_text(row, field)}"
        }
      }
    </DataTable>
  </div>
}
