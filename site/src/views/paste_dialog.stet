// Takes in pasted rolls, and shows how they were read before anything changes.
import uploads
import extra/data_table
import widgets/dialog
import widgets/toasts
import ../desk
import ../rules/lens
import ../rules/lines { Problem }
import ../rules/paste
import ../rules/project { Intake }
import ../rules/roll { Roll }
import ../rules/stock { Stock, no_stock }
import ./roll_rows { Chip, RollRow }

const example =
  "Roll\tLength\tL*\ta*\tb*\nR-101\t79.5\t42.20\t-4.68\t-25.13\nR-102\t54\t46.54\t-4.15\t-24.44"

var is_open = false
var chosen: Intake? = none
var file_problem = ""

// The text outlasts the dialog, so that a stray click doesn't lose it.
var text = ""

// Until a choice is made, only the sample is replaced, whatever another tab does meanwhile. A board
// whose rolls have all been cut isn't blank, since a new one would let that fabric back in.
live is_blank = desk.rolls.is_empty() and desk.cut_orders.is_empty()

live usual: Intake = if @is_blank or (desk.is_sample and desk.cut_orders.is_empty()) {
  :replace
} else {
  :regroup
}

live intake = @chosen else @usual
live stock = if @intake == :replace { no_stock } else { Stock.of(desk.shown) }
live pasted = paste.read(@text, @stock)

pub fn open() {
  @chosen = none
  @file_problem = ""
  @is_open = true
}

pub fn open_with(clipboard: Str) {
  if @is_open { return }
  @text = clipboard
  open()
}

action read_file(file: File) {
  restart if running

  contents = await Files.read_text(file)
  @file_problem = if contents is none {
    "That isn't a text file. Save it as CSV in UTF-8."
  } else {
    ""
  }

  @text = contents else return
}

fn submit() {
  rolls = copy @pasted.rolls
  if rolls.is_empty() or not desk.take_in(rolls, @intake) { return }
  toasts.show("Added {rolls.size.with_noun("roll", "rolls")}.", kind: :success)
  (@text, @is_open) = ("", false)
}

pub view PasteDialog() {
  if @is_open {
    <dialog.Dialog class="paste" aria-label="Paste rolls" on.close={@is_open = false}>
      <form on.submit={submit()}>
        <h2>"Paste rolls"</h2>
        <Source/>
        if not @pasted.problems.is_empty() { <Problems problems={@pasted.problems}/> }
        if not @pasted.rolls.is_empty() { <Preview rolls={@pasted.rolls}/> }
        if not @is_blank { <IntakeChoice/> }
        <footer>
          <button type="button" on.click={@is_open = false}>"Cancel"</button>
          <button class="primary" disabled={@pasted.rolls.is_empty()}>
            "Add {@pasted.rolls.size.with_noun("roll", "rolls")}"
          </button>
        </footer>
      </form>
    </dialog.Dialog>
  }
}

view Source() {
  <uploads.DropZone class="source" on.files={for file in value { read_file(file) }}>
    <p class="muted">
      "Put one roll on each line: its name, its length in meters, and its L*, a* and b* readings. "
      "Under a heading, the columns can be in any order."
    </p>
    <textarea
      aria-label="Rolls"
      placeholder={example}
      spellcheck="false"
      wrap="off"
      autofocus
      value={edit @text}
      on.paste={
        // Excel copies a picture of the cells with their text, which the drop zone mustn't take.
        are_pictures = event.files.all(file => Files.content_type(file).starts_with("image/"))
        if are_pictures and not event.text.is_blank() { event.stop_propagation() }
      }
    ></textarea>
    <uploads.FileButton
      class="small"
      accept=".csv,.tsv,.txt"
      multiple={false}
      on.files={for file in value { read_file(file) }}
    >
      "Open a CSV file"
    </uploads.FileButton>
    if @file_problem != "" { <p class="danger" role="alert">{@file_problem}</p> }
  </uploads.DropZone>
}

view Problems(problems: [Problem]) {
  <div class="problems" role="status">
    <strong>"These lines will be left out"</strong>
    <ul>
      for problem in problems row_height 21 { <li>"Line {problem.line}: {problem.message}"</li> }
    </ul>
  </div>
}

view Preview(rolls: List<Roll>) {
  live taken = @stock.rolls.map(roll => roll.name)
  live rows =
    rolls.map(roll => RollRow(roll, if @taken.has(roll.name) { "Measured again" } else { "New" }))
  live columns = roll_rows.columns(data_table.column("note", "On the board"))
  live table = data_table.table(@rows, row => row.name, @columns, is_paged: false)

  <data_table.Table
    table={@table}
    label="The rolls that were read"
    cards={false}
    style.max-height="12rem"
  >
    view cell(row, field) {
      if field == "name" and rolls.first_where(roll => roll.name == row.name) is some(roll) {
        <Chip roll={roll} lens={lens.plain}/>
      }
      "{@table.cell_text(row, field)}"
    }
  </data_table.Table>
}

view IntakeChoice() {
  <fieldset aria-label="What to do with them">
    for choice in Intake.all {
      <label>
        <input type="radio" name="intake" checked={@intake == choice} on.change={@chosen = choice}/>
        {choice.label}
      </label>
    }
  </fieldset>
}
