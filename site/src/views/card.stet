// One roll's card on the board.
import ../desk
import ../rules/plan
import ../rules/report { Card, meters }
import ./roll_dialog

pub view RollCard(card: Card, is_flagged: Bool) {
  live roll = card.roll
  live holders = report.named(plan.holders(desk.orders, @roll.name))

  <div class="roll" class.flagged={is_flagged}>
    <span class="swatch fabric" style.background-color="{desk.lens.show(@roll.color)}"></span>
    <div class="title">
      <button class="plain name" on.click={roll_dialog.open(@roll.name)}>{@roll.name}</button>
      <span class="length">{meters(@roll.length)}</span>
    </div>
    <small class="readings" data-tip="L*, a* and b*">
      "{@roll.color.l} {@roll.color.a} {@roll.color.b}"
    </small>
    if @holders != "" { <small class="holders">"Held for {@holders}"</small> }
    if card.step is some(step) {
      <small class="step" data-tip="ΔE from the roll above">"{step}"</small>
    }
    if card.prospect is some(prospect) {
      <small class="prospect" class.hopeless={prospect is :nowhere(_)}>{prospect.text()}</small>
    }
  </div>
}
