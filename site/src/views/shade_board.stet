// The board: a column for each band, a place to start another, and the unmatched pile.
import browser
import icons { Icon }
import extra/sortable
import widgets/toasts
import ../desk
import ../rules/band { Band }
import ../rules/columns { Place }
import ../rules/report { Card, meters }
import ../rules/roll { widest_pair }
import ./card { RollCard }
import ./stretch

// The bands come first, then an empty list that stands for a new band, and then the pile.
live lists = report.band_cards(desk.board) + [List<Card>(), report.pile_cards(desk.board)]
live band_count = desk.board.bands().size

live dragging =
  sortable.board(@lists, card => card.roll.name, card => card.roll.name, on.move: drop(value))

// While a card is in the air, each band says whether it would take it.
live held = desk.board.find(@dragging.planned?.id else "")
live verdicts = if @held is some(roll) { report.fits_of(desk.board, roll) } else { [] }

// The rolls that are in a held card's way, or else the two that the last refusal named.
live flagged: List<Text> = if @held is none and desk.refusal is some(refusal) {
  [refusal.pair.one.name, refusal.pair.other.name]
} else {
  @verdicts.filter(fit => not fit.is_within).map(fit => fit.worst.other.name)
}

// This listener is there before a drag adds its own, so it hears of each move first.
fn follow_pointer() {
  window.on_pointermove(
    event => if @dragging.is_pressed { stretch.point_at(event.client_x, event.client_y) },
    capture: true,
  )
}

// The columns also move under a pointer that's still, as the gap opens or the page scrolls.
task keep_stretching {
  restart on @dragging.is_pressed

  while @dragging.is_pressed {
    stretch.reach_pointer()
    _ = await Window.next_frame()
  }

  stretch.forget_pointer()
}

fn drop(move: sortable.Move<Text>) {
  list = move.to.list
  place: Place = if list < @band_count {
    :band(list)
  } else if list == @band_count {
    :new_band
  } else {
    :pile
  }

  desk.move(move.id, place, move.to.index)
}

pub view ShadeBoard() {
  <div class="shade-board" class.dragging={@held is not none} on.mount={follow_pointer()}>
    <div class="bands">
      for index, band in desk.board.bands() key index {
        <BandColumn index={index} letter={desk.letters[index]} band={band}/>
      }
      if @band_count == 0 {
        <p class="empty">"There are no bands. Widen the tolerance, or drag a roll to New band."</p>
      }
    </div>
    <aside>
      <section class="new-band">
        <h2>"New band"</h2>
        <Cards index={@band_count} label="New band"/>
      </section>
      <Pile/>
    </aside>
  </div>
}

view BandColumn(index: Size, letter: Str, band: Band) {
  live widest = widest_pair(desk.board.tolerance().formula, band.rolls)
  live verdict = @verdicts.first_where(fit => fit.band == index)

  <section
    class="band"
    id="band-{index}"
    class.welcoming={@verdict?.is_within == true}
    class.refusing={@verdict?.is_within == false}
  >
    <div class="taper pinked">
      for roll in band.rolls {
        <span class="fabric" style.background-color="{desk.lens.show(roll.color)}"></span>
      }
    </div>
    <header>
      <h2>"Band {letter}"</h2>
      if band.is_accepted() { <span class="badge success">"Accepted"</span> }
      <p class="size">"{band.rolls.size.with_noun("roll", "rolls")} · {meters(band.length())}"</p>
      if @verdict is some(fit) {
        <p class="verdict">
          if fit.is_within {
            "Fits, at ΔE {fit.worst.distance}"
          } else {
            "ΔE {fit.worst.distance} from {fit.worst.other.name}"
          }
        </p>
      } else if @widest is some(pair) and band.rolls.size > 1 {
        <p class="widest" tabindex="0" data-tip="{pair.one.name} and {pair.other.name}">
          "Widest pair ΔE {pair.distance}"
        </p>
      } else {
        <p class="widest">"No pair yet"</p>
      }
    </header>
    <Cards index={index} label="Band {letter}"/>
    <BandButtons index={index} letter={letter} band={band}/>
  </section>
}

view BandButtons(index: Size, letter: Str, band: Band) {
  fn smooth() {
    if desk.smooth(index) and desk.board.bands()[index] == band {
      toasts.show("No smoother order was found.")
    }
  }

  <footer>
    <button
      class="small accept"
      aria-label="{if band.is_accepted() { "Reopen" } else { "Accept" }} band {letter}"
      data-tip="An accepted band is kept when the others are proposed again"
      on.click={desk.set_accepted(index, not band.is_accepted())}
    >
      if band.is_accepted() {
        <Icon name={icons.lock_open}/> "Reopen"
      } else {
        <Icon name={icons.check}/> "Accept"
      }
    </button>
    <button
      class="small ghost"
      aria-label="Smooth band {letter}"
      data-tip="Reorders the rolls so that neighbors differ little"
      disabled={band.rolls.size < 3}
      on.click={smooth()}
    >
      "Smooth"
    </button>
  </footer>
}

view Pile() {
  live pile = desk.board.pile()

  <section class="pile">
    <header>
      <h2>"Unmatched"</h2>
      <p class="size">
        "{@pile.size.with_noun("roll", "rolls")} · {meters(@pile.sum(roll => roll.length))}"
      </p>
    </header>
    <Cards index={@band_count + 1} label="Unmatched"/>
  </section>
}

view Cards(index: Size, label: Str) {
  <sortable.Column board={@dragging} index={index} label={label} class="cards">
    view row(card) {
      <RollCard card={card} is_flagged={@flagged.has(card.roll.name)}/>
    }
  </sortable.Column>
}
