// Draws each band as a ribbon of rolls, to one scale, above the stretches that orders are cut from.
import icons { Icon }
import ../desk
import ../rules/band { Band }
import ../rules/plan { Outcome }
import ../rules/report { meters }
import ../rules/roll { Meters }

live longest: Meters = desk.board.bands().map(band => band.length()).max() else 1

fn percent(length: Meters, whole: Meters) -> F64 { 100.0 * F64(length) / F64(whole) }

pub view CuttingPlan() {
  <section class="cutting-plan" aria-label="Cuts">
    for index, band in desk.board.bands() key index {
      <Ribbon index={index} letter={desk.letters[index]} band={band}/>
    }
    if desk.board.bands().is_empty() { <p class="empty">"There's no band to cut from yet."</p> }
  </section>
}

view Ribbon(index: Size, letter: Str, band: Band) {
  live outcomes = desk.outcomes.filter(outcome => outcome.band == index)
  live promised = plan.promised(desk.outcomes, index)

  <article id="ribbon-{index}">
    <header>
      <h3>"Band {letter}"</h3>
      <p class="usage">"{meters(@promised)} promised, {meters(band.length() - @promised)} left"</p>
    </header>
    <div class="ribbon" aria-hidden="true">
      for roll in band.rolls {
        <div
          class="fabric"
          style.width="{percent(roll.length, @longest)}%"
          style.background-color="{desk.lens.show(roll.color)}"
          data-tip="{roll.name}, {meters(roll.length)}"
        >
          <span>{roll.name}</span>
        </div>
      }
    </div>
    if not @outcomes.is_empty() {
      <div class="stretches" aria-hidden="true">
        for outcome in @outcomes key outcome.order.id { <Tape outcome={outcome} band={band}/> }
      </div>
      for outcome in @outcomes key outcome.order.id { <Cuts outcome={outcome} band={band}/> }
    }
  </article>
}

view Tape(outcome: Outcome, band: Band) {
  for stretch in report.stretches(band, outcome) key stretch.from {
    <div
      class.released={outcome.order.is_released_or_cut()}
      style.left="{percent(stretch.from, @longest)}%"
      style.width="{percent(stretch.to - stretch.from, @longest)}%"
    >
      <span>
        if outcome.order.is_released_or_cut() { <Icon name={icons.lock}/> }
        {outcome.order.name}
      </span>
    </div>
  }
}

view Cuts(outcome: Outcome, band: Band) {
  <p class="cuts" class.released={outcome.order.is_released_or_cut()}>
    <strong>"{outcome.order.name}: "</strong>
    {report.cut_list(band, outcome)}
  </p>
}
