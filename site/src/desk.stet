// The work on the technician's desk. The views read it, and change it only by the functions here.
import storage
import extra/undo
import ./rules/band { letter }
import ./rules/color { Limit }
import ./rules/columns { Place }
import ./rules/lens
import ./rules/project { Project }
import ./rules/roll { Pair }
import ./rules/sample

pub data Refusal { title: Text, pair: Pair, limit: Limit }

const max_undos = 200

live store = storage.slot("shade-bands", sample.project(), on.outside_change: forget_history())

var history = undo.History<Project>.new(max_steps: max_undos)

// Why the last change wasn't made. It stays until it's closed, or another change is tried.
pub var refusal: Refusal? = none

pub live board = @store.value.board
pub live rolls = @board.rolls()
pub live lens = lens.magnifying(@rolls)
pub live can_undo = @history.can_undo()
pub live can_redo = @history.can_redo()
pub live is_save_unreadable = @store.is_unreadable

// Makes a change as one step for Undo. One that fails, or changes nothing, isn't a step.
fn change<E>(make: fn(edit Project) fails E) fails E {
  @refusal = none
  var project = copy @store.value
  make(edit project)
  if project == @store.value { return }
  @history.record(@store.value)
  @store.set(project)
}

pub fn undo() {
  @refusal = none
  var project = copy @store.value
  if @history.undo(edit project) { @store.set(project) }
}

pub fn redo() {
  @refusal = none
  var project = copy @store.value
  if @history.redo(edit project) { @store.set(project) }
}

// Undo mustn't erase what another tab has done.
fn forget_history() {
  @refusal = none
  @history.clear()
}

pub fn dismiss_refusal() { @refusal = none }

pub fn move(name: Str, to: Place, position: Size) {
  change(project => project.board.move(name, to, position)) catch why {
    if why is :mismatch(pair) and to is :band(index) {
      title = "{name} can't join band {letter(index)}"
      @refusal = Refusal { title, pair, limit: @board.tolerance().limit }
    }
  }
}
