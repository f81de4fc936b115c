// The tolerance, and the other controls for how bands are proposed and shown.
import icons { Icon }
import widgets/toasts
import ../desk
import ../rules/color { Limit, Tolerance }
import ../rules/formulas { Formula }

// Few mills allow more than this, so the slider stops here unless more has been typed.
const usual_max_limit = 3

// If the thumb has moved, a change follows at once. If it's back where it started, none comes.
action let_go() {
  restart if running

  _ = await Window.next_frame()
  desk.try_limit(none)
}

pub view Toolbar() {
  live tolerance = desk.saved_tolerance
  live limit: Limit = desk.trial_limit else @tolerance.limit

  fn propose_again() {
    before = copy desk.board
    if desk.regroup(@tolerance) and desk.board == before {
      toasts.show("The bands are already as proposed.")
    }
  }

  <div class="toolbar">
    <div class="tolerance">
      <label for="limit">"Tolerance ΔE"</label>
      <input
        type="range"
        aria-label="Tolerance slider"
        min="0.1"
        max={if @tolerance.limit > usual_max_limit { 10 } else { usual_max_limit }}
        step="0.05"
        value={@limit}
        on.input={desk.try_limit(value)}
        on.change={desk.set_tolerance(Tolerance { ..@tolerance, limit: value })}
        on.pointerup={let_go()}
        on.pointercancel={let_go()}
        on.blur={desk.try_limit(none)}
      />
      <input
        id="limit"
        inputmode="decimal"
        value={@limit}
        on.change={desk.set_tolerance(Tolerance { ..@tolerance, limit: value })}
      />
    </div>
    <select
      aria-label="Formula"
      data-tip={@tolerance.formula.summary}
      value={@tolerance.formula}
      on.change={desk.set_tolerance(Tolerance { ..@tolerance, formula: value })}
    >
      for formula in Formula.all { <option value={formula.name}>{formula.label}</option> }
    </select>
    <button
      class="raised"
      data-tip="Regroups every roll that isn't in an accepted band"
      disabled={desk.rolls.is_empty()}
      on.click={propose_again()}
    >
      <Icon name={icons.sparkles}/>
      "Propose bands"
    </button>
    <label class="magnify" data-tip="Swatches only. No distance changes.">
      <input
        type="checkbox"
        role="switch"
        checked={desk.is_magnified}
        on.change={desk.set_magnified(checked)}
      />
      <span>
        "Magnify differences" if desk.lens.power > 1 { " ×{desk.lens.power}" }
      </span>
    </label>
  </div>
}
