// The work on the technician's desk. The views read it, and change it only by the functions here.
import storage
import extra/sortable
import extra/undo
import widgets/toasts
import ./rules/board { Board }
import ./rules/color { Limit, Tolerance }
import ./rules/columns { Place }
import ./rules/lens
import ./rules/plan { Order }
import ./rules/project { InTheWay, Intake, Project }
import ./rules/report
import ./rules/roll { Pair, Roll }
import ./rules/sample
import ./rules/slips { Outdated }

pub data Refusal { title: Text, pair: Pair, limit: Limit }

const max_undos = 200
const max_names_told = 12

// A larger board takes too long to regroup at each step of the slider, and waits until it's let go.
const max_rolls_to_try = 200

live store = storage.slot("shade-bands", sample.project(), on.outside_change: forget_history())

var history = undo.History<Project>.new(max_steps: max_undos)

// Why the last change wasn't made. It stays until it's closed, or another change is tried.
pub var refusal: Refusal? = none

// While the slider is held, the page shows what this limit would give, and nothing is saved.
pub var trial_limit: Limit? = none

// The slips that have been put out of date, until that's been seen to.
var outdated: List<Outdated> = []

live magnifier = storage.slot("magnified", true, shows_notice: false)

pub live saved_tolerance = @store.value.board.tolerance()
pub live shown = tried(@store.value, @trial_limit)
pub live board = @shown.board
pub live letters = @board.letters()
pub live rolls = @board.rolls()
pub live orders = @shown.orders
pub live cut_orders = @shown.cut_orders
pub live outcomes = @shown.outcomes()
pub live longest_unheld = plan.longest_unheld(@board.bands(), @orders)
pub live served = @outcomes.count(outcome => outcome.band is not none)
pub live is_sample = sample.is_lot(@rolls)
pub live is_magnified = @magnifier.value
pub live lens = if @is_magnified { lens.magnifying(@rolls) } else { lens.plain }
pub live can_undo = @history.can_undo()
pub live can_redo = @history.can_redo()
pub live is_save_unreadable = @store.is_unreadable

fn tried(take project: Project, limit: Limit?) -> Project {
  tolerance = Tolerance { ..project.board.tolerance(), limit: limit else return project }
  if tolerance != project.board.tolerance() and project.board.rolls().size <= max_rolls_to_try {
    var regrouped = copy project.board
    regrouped.regroup(tolerance) catch _ { return project }
    project.set_board(regrouped) catch _ { panic("a proposal leaves accepted bands alone") }
  }

  project
}

// Makes a change as one step for Undo. One that fails, or changes nothing, isn't a step. Returns
// false if another tab got there first, so that the caller doesn't act as if it had been made.
fn change<E>(make: fn(edit Project) fails E) -> Bool fails E {
  settle()
  var project = copy @store.value
  make(edit project)
  if project == @store.value {
    @store.read_again()
    if project != @store.value { give_way() }
    return project == @store.value
  }

  @history.record(@store.value)
  save(project)
}

// As `change`, for one that a released order may be in the way of. `refused` says what wasn't done.
fn change_unless_held(refused: Str, make: fn(edit Project) fails InTheWay) -> Bool {
  change(make) catch why {
    tell_refused(refused, why)
    false
  }
}

fn tell_refused(refused: Str, why: InTheWay) {
  toasts.show("{refused} while {why.order.name} is released.", kind: :warning, duration: 8s)
}

fn change_board<E>(refused: Str, make: fn(edit Board) fails E) -> Bool fails E {
  settle()
  var changed = copy @store.value.board
  make(edit changed)
  change_unless_held(refused, project => project.set_board(changed))
}

pub fn undo() {
  settle()
  var project = copy @store.value
  if @history.undo(edit project) { _ = save(project) }
}

pub fn redo() {
  settle()
  var project = copy @store.value
  if @history.redo(edit project) { _ = save(project) }
}

// A tab that was asleep may have missed another's work, which it mustn't write over.
fn save(project: Project) -> Bool {
  seen = copy @store.value
  was_current = @store.change(saved => {
    if saved != seen { return false }
    saved = project
    true
  })

  if was_current {
    @outdated = slips.outdated(@outdated, seen.orders, project.orders)
  } else {
    give_way()
  }

  was_current
}

// A slip may already be in the cutting room, so this doesn't go by itself.
task warn_of_slips {
  run while not @outdated.is_empty()
  restart on @outdated

  _ = await toasts.show_with_button(slips.warning(@outdated), "OK", kind: :warning, duration: 0s)
  @outdated = []
}

pub fn note_slip_downloaded(id: Int) { @outdated.retain(slip => slip.order.id != id) }

fn give_way() {
  forget_history()
  toasts.show(
    "Another tab had changed the board, so that wasn't done. This is the latest.",
    kind: :warning,
  )
}

// Undo mustn't erase what another tab has done.
fn forget_history() {
  settle()
  @history.clear()
}

// Drops what was only true of the board as it stood.
fn settle() {
  @refusal = none
  @trial_limit = none
}

pub fn dismiss_refusal() { @refusal = none }

pub fn take_in(rolls: [Roll], intake: Intake) -> Bool {
  were_accepted = accepted_names()
  refused = if intake == :replace {
    "A new board can't be started"
  } else {
    "These rolls can't be added"
  }

  is_saved = change_unless_held(refused, project => project.take_in(rolls, intake))
  if is_saved and intake != :replace { warn_of_leavers(were_accepted) }
  is_saved
}

fn accepted_names() -> List<Text> {
  accepted = @board.bands().filter(band => band.is_accepted())
  accepted.flat_map(band => band.rolls).map(roll => roll.name)
}

fn warn_of_leavers(were_accepted: [Text]) {
  are_accepted = accepted_names()
  left = were_accepted.filter(name => not are_accepted.has(name))
  if left.is_empty() { return }
  count = left.size.with_noun(
    "roll left an accepted band, which it no longer matches",
    "rolls left accepted bands, which they no longer match",
  )
  names = if left.size > max_names_told { left[..max_names_told] + ["…"] } else { left }
  toasts.show("{count}: {names.join(", ")}.", kind: :warning)
}

pub fn load_sample() {
  if change_unless_held(
    "The sample can't be loaded",
    project => project.start_over(sample.project()),
  ) {
    toasts.show("This is the sample. Undo brings back what you had.")
  }
}

pub fn clear() {
  empty = Project(Board.empty(@saved_tolerance))
  if change_unless_held("The board can't be cleared", project => project.start_over(empty)) {
    toasts.show("The rolls and orders are cleared. Undo brings them back.")
  }
}

// `name` is what the roll has been called until now.
pub fn correct(name: Str, roll: Roll) -> Bool {
  was_banded = @board.place_of(name) is some(:band(_))
  is_saved = change_unless_held("{name} can't be changed", project => project.correct(name, roll))
  if is_saved and was_banded and @board.place_of(roll.name) == Place.pile {
    toasts.show("{roll.name} no longer matches its band, so it's now unmatched.", kind: :warning)
  }

  is_saved
}

pub fn remove(name: Str) {
  _ = change_board("{name} can't be removed", board => board.remove(name))
}

pub fn move(name: Str, to: Place, position: Size) {
  _ = change_board(
    "{name} can't leave its band",
    board => board.move(name, to, position),
  ) catch why {
    if why is :mismatch(pair) and to is :band(index) {
      holders = report.named(plan.holders(@orders, name))
      subject = if holders == "" { "{name}" } else { "{name} is held for {holders}, and" }
      title = "{subject} can't join band {@letters[index]}"
      @refusal = Refusal { title, pair, limit: @board.tolerance().limit }
    }
  }
}

pub fn regroup(tolerance: Tolerance) -> Bool {
  change_board("The bands can't be proposed", board => board.regroup(tolerance)) catch why {
    title = "Band {@letters[why.band]} is accepted. Reopen it to use this tolerance"
    @refusal = Refusal { title, pair: why.pair, limit: tolerance.limit }
    false
  }
}

// A slider that's let go where it started mustn't undo the moves that were made by hand.
pub fn set_tolerance(tolerance: Tolerance) {
  if tolerance == @saved_tolerance { settle() } else { _ = regroup(tolerance) }
}

pub fn try_limit(limit: Limit?) { @trial_limit = limit }

pub fn set_accepted(band: Size, is_accepted: Bool) {
  refused = "Band {@letters[band]} can't be reopened"
  _ = change_board(refused, board => board.set_accepted(band, is_accepted))
}

pub fn smooth(band: Size) -> Bool {
  change_board("The band can't be smoothed", board => board.smooth(band))
}

pub fn add_order(order: Order) -> Bool { change(project => project.add_order(order)) }

const not_edited = "The order can't be edited"

// A refusal comes before the dialog opens, so that nothing is typed in vain.
pub fn may_edit_order(id: Int) -> Bool {
  @shown.refuse_if_released(id) catch why {
    tell_refused(not_edited, why)
    return false
  }

  true
}

pub fn update_order(order: Order) -> Bool {
  change_unless_held(not_edited, project => project.update_order(order))
}

pub fn remove_order(id: Int) {
  _ = change_unless_held("The order can't be removed", project => project.remove_order(id))
}

pub fn move_order(move: sortable.Move<Int>) { _ = change(project => project.move_order(move)) }

pub fn release(id: Int) { _ = change(project => project.release(id)) }

pub fn take_back(id: Int) { _ = change(project => project.take_back(id)) }

pub fn mark_cut(id: Int) { _ = change(project => project.mark_cut(id)) }

pub fn set_magnified(is_on: Bool) { @magnifier.set(is_on) }
