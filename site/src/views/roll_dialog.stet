// One roll up close: how it would look in each band, and its name and readings to correct.
import widgets/dialog
import ../desk
import ../rules/columns { Place }
import ../rules/fields
import ../rules/new_names { read_new_name }
import ../rules/report { Fit, meters }
import ../rules/roll { Roll }
import ../rules/stock { Stock }
import ./shirt { Shirt }

const max_bands_shown = 5

var opened: Text? = none

pub fn open(name: Str) { @opened = name }

fn close() { @opened = none }

// If another tab removes or renames the roll, its dialog closes, and doesn't come back when that's
// undone.
task close_when_gone {
  run while @opened is some(name) and desk.board.find(name) is none

  close()
}

pub view RollDialog() {
  if @opened is some(name) and desk.board.find(name) is some(roll) {
    <dialog.Dialog class="roll-dialog" aria-label={name} on.close={close()}>
      <header>
        <span
          class="swatch fabric pinked"
          style.background-color="{desk.lens.show(roll.color)}"
        ></span>
        <hgroup>
          <h2>{name}</h2>
          <p>"{meters(roll.length)} · {report.whereabouts(desk.board, name)}"</p>
        </hgroup>
        <button class="ghost" autofocus on.click={close()}>"Close"</button>
      </header>
      <Moves roll={roll}/>
      // The fields start over if another tab changes the roll.
      <RollForm key={(name, roll.length, roll.color)} roll={roll}/>
    </dialog.Dialog>
  }
}

view Moves(roll: Roll) {
  live place = desk.board.place_of(roll.name)
  live nearest = report.nearest_fits(desk.board, roll, max_bands_shown)

  fn move(to: Place) {
    close()
    desk.move(roll.name, to, desk.rolls.size)
  }

  if not @nearest.is_empty() {
    <h3>
      "As a sleeve, on the worst match in each nearby band"
      if desk.lens.power > 1 {
        <span class="muted">" (differences ×{desk.lens.power})"</span>
      }
    </h3>
    <ul class="fits">
      for fit in @nearest {
        <Fitting
          fit={fit}
          is_home={@place == Place.band(fit.band)}
          on.move={move(:band(fit.band))}
        />
      }
    </ul>
  }
  <div class="row">
    <button class="small" on.click={move(:new_band)}>"Start a new band"</button>
    <button class="small" disabled={@place == Place.pile} on.click={move(:pile)}>
      "Move to unmatched"
    </button>
  </div>
}

view Fitting(fit: Fit, is_home: Bool, on.move) {
  <li>
    <Shirt body={fit.worst.other} sleeve={fit.worst.one}/>
    <strong>"Band {fit.letter}"</strong>
    <small>"ΔE {fit.worst.distance} from {fit.worst.other.name}"</small>
    if is_home {
      <span class="badge success">"It's here"</span>
    } else if fit.is_within {
      <button class="small primary" on.click={on.move()}>"Move to {fit.letter}"</button>
    } else {
      <span class="badge danger">"Too far"</span>
    }
  </li>
}

view RollForm(roll: Roll) {
  var name = roll.name
  var length = "{roll.length}"
  var l = "{roll.color.l}"
  var a = "{roll.color.a}"
  var b = "{roll.color.b}"
  var problem = ""

  fn save() {
    corrected = {
      new_name = read_new_name(@name, roll.name, Stock.of(desk.shown))
      fields.read_roll(new_name, @length.trim(), @l.trim(), @a.trim(), @b.trim())
    } catch e {
      @problem = e.message
      return
    }

    @problem = ""
    if desk.correct(roll.name, corrected) { close() }
  }

  fn remove() {
    close()
    desk.remove(roll.name)
  }

  <form on.submit={save()}>
    <label>"Name" <input value={edit @name}/></label>
    <div class="fields">
      <label>"Length (m)" <input value={edit @length}/></label>
      <label>"L*" <input value={edit @l}/></label>
      <label>"a*" <input value={edit @a}/></label>
      <label>"b*" <input value={edit @b}/></label>
    </div>
    if @problem != "" { <p class="danger" role="alert">{@problem}</p> }
    <div class="row">
      <button type="button" class="ghost danger" on.click={remove()}>"Remove roll"</button>
      <button class="end">"Save readings"</button>
    </div>
  </form>
}
