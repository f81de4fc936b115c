// The board: a column for each band, a place to start another, and the unmatched pile.
import icons { Icon }
import extra/sortable
import widgets/toasts
import ../desk
import ../rules/band { Band }
import ../rules/report { meters }
import ../rules/roll { widest_pair }
import ./card { RollCard }
import ./card_drag
import ./drag_aim

// While a card is in the air, each band says whether it would take it.
live verdicts = if card_drag.dragged is some(roll) { report.fits_of(desk.board, roll) } else { [] }

// The rolls that are in a dragged card's way, or else the two that the last refusal named.
live flagged: List<Text> = if card_drag.dragged is none and desk.refusal is some(refusal) {
  [refusal.pair.one.name, refusal.pair.other.name]
} else {
  @verdicts.filter(fit => not fit.is_within).map(fit => fit.worst.other.name)
}

pub view ShadeBoard() {
  <div
    class="shade-board"
    class.dragging={card_drag.dragged is not none}
    on.mount={drag_aim.follow_pointer()}
  >
    <div class="bands">
      for index, band in desk.board.bands() key index {
        <BandColumn index={index} letter={desk.letters[index]} band={band}/>
      }
      if desk.board.bands().is_empty() {
        <p class="empty">"There are no bands. Widen the tolerance, or drag a roll to New band."</p>
      }
    </div>
    <aside>
      <section class="new-band">
        <h2>"New band"</h2>
        <Cards index={card_drag.new_band_list} label="New band"/>
      </section>
      <Pile/>
    </aside>
  </div>
}

view BandColumn(index: Size, letter: Str, band: Band) {
  live widest = widest_pair(desk.board.tolerance().formula, band.rolls)
  live verdict = @verdicts.first_where(fit => fit.band == index)

  <section
    class="band"
    id="band-{index}"
    class.welcoming={@verdict?.is_within == true}
    class.refusing={@verdict?.is_within == false}
  >
    <div class="taper pinked">
      for roll in band.rolls {
        <span class="fabric" style.background-color="{desk.lens.show(roll.color)}"></span>
      }
    </div>
    <header>
      <h2>"Band {letter}"</h2>
      if band.is_accepted() { <span class="badge success">"Accepted"</span> }
      <p class="size">"{band.rolls.size.with_noun("roll", "rolls")} · {meters(band.length())}"</p>
      if @verdict is some(fit) {
        <p class="verdict">
          if fit.is_within {
            "Fits, at ΔE {fit.worst.distance}"
          } else {
            "ΔE {fit.worst.distance} from {fit.worst.other.name}"
          }
        </p>
      } else if @widest is some(pair) and band.rolls.size > 1 {
        <p class="widest" tabindex="0" data-tip="{pair.one.name} and {pair.other.name}">
          "Widest pair ΔE {pair.distance}"
        </p>
      } else {
        <p class="widest">"No pair yet"</p>
      }
    </header>
    <Cards index={index} label="Band {letter}"/>
    <BandButtons index={index} letter={letter} band={band}/>
  </section>
}

view BandButtons(index: Size, letter: Str, band: Band) {
  fn smooth() {
    if desk.smooth(index) and desk.board.bands()[index] == band {
      toasts.show("No smoother order was found.")
    }
  }

  <footer>
    <button
      class="small accept"
      aria-label="{if band.is_accepted() { "Reopen" } else { "Accept" }} band {letter}"
      data-tip="An accepted band is kept when the others are proposed again"
      on.click={desk.set_accepted(index, not band.is_accepted())}
    >
      if band.is_accepted() {
        <Icon name={icons.lock_open}/> "Reopen"
      } else {
        <Icon name={icons.check}/> "Accept"
      }
    </button>
    <button
      class="small ghost"
      aria-label="Smooth band {letter}"
      data-tip="Reorders the rolls so that neighbors differ little"
      disabled={band.rolls.size < 3}
      on.click={smooth()}
    >
      "Smooth"
    </button>
  </footer>
}

view Pile() {
  live pile = desk.board.pile()

  <section class="pile">
    <header>
      <h2>"Unmatched"</h2>
      <p class="size">
        "{@pile.size.with_noun("roll", "rolls")} · {meters(@pile.sum(roll => roll.length))}"
      </p>
    </header>
    <Cards index={card_drag.pile_list} label="Unmatched"/>
  </section>
}

view Cards(index: Size, label: Str) {
  <sortable.Column board={card_drag.board} index={index} label={label} class="cards">
    view row(card) {
      <RollCard card={card} is_flagged={@flagged.has(card.roll.name)}/>
    }
  </sortable.Column>
}
