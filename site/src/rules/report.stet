// What the page says about a board. It's worked out here, so that the views are plain loops.
import ./band { Band, letters }
import ./board { Board }
import ./color { Distance, Reading }
import ./columns { others }
import ./piece { meters_on }
import ./plan { Order, Outcome }
import ./roll { Meters, Pair, Roll, apart, farthest, fits, is_worst_mismatch }

// A length with no needless zeros, as in "1,204.5 m".
pub fn meters(length: Meters) -> Text {
  hundredths = length.units % 100
  fraction = if hundredths == 0 {
    ""
  } else if hundredths % 10 == 0 {
    ".{hundredths / 10}"
  } else {
    ".{hundredths.zero_pad(2)}"
  }

  "{(length.units / 100).with_commas()}{fraction}\u{a0}m"
}

// Says how one roll differs from the other, in a dyer's words.
pub fn difference(pair: Pair) -> Text {
  (one, other) = (pair.one.color, pair.other.color)
  changes = [
    change(one.l - other.l, "lighter", "darker"),
    change(one.a - other.a, "redder", "greener"),
    change(one.b - other.b, "yellower", "bluer"),
  ].filter_map(words => words)

  if changes.is_empty() { return "Their readings are the same." }
  "{pair.one.name} is {changes.join(", ")}."
}

fn change(amount: Reading, more: Str, less: Str) -> Text? {
  if amount == 0 { return none }
  "{amount.abs()} {if amount > 0 { more } else { less }}"
}

// How a roll would sit in a band: `worst` pairs it with the other member that's least like it.
pub data Fit { key band: Size, letter: Text, worst: Pair, is_within: Bool }

// A band that holds only this roll has nothing to compare it with, and is left out.
pub fn fits_of(board: Board, roll: Roll) -> List<Fit> {
  claim every fit in result { is_true_of(board, roll, fit) }
  claim every index, band in board.bands() {
    others(band.rolls, roll.name).is_empty() or any fit in result { fit.band == index }
  }

  shown = board.letters()
  var found = List<Fit>()
  for index, band in board.bands() {
    rest = band.rolls.filter(other => other.name != roll.name)
    worst = farthest(board.tolerance().formula, roll, rest) else continue
    is_within = worst.distance <= board.tolerance().limit
    found.push(Fit { band: index, letter: shown[index], worst, is_within })
  }

  found
}

// A roll is said to fit just when it matches the rest of the band. If not, the worst is named.
spec fn is_true_of(board: Board, roll: Roll, fit: Fit) -> Bool {
  band = board.bands().get(fit.band) else return false
  rest = others(band.rolls, roll.name)
  not rest.is_empty()
    and fit.letter == board.letters()[fit.band]
    and fit.is_within == fits(board.tolerance(), roll, rest)
    and fit.is_within == (fit.worst.distance <= board.tolerance().limit)
    and (fit.is_within or is_worst_mismatch(board.tolerance(), fit.worst, roll, rest))
}

// The few bands that a roll comes closest to, from light to dark.
pub fn nearest_fits(board: Board, roll: Roll, count: Size) -> List<Fit> {
  var nearest = fits_of(board, roll).sorted_by(fit => fit.worst.distance)
  nearest.truncate(count)
  nearest.sorted_by(fit => fit.band)
}

pub fn whereabouts(board: Board, name: Str) -> Text {
  if board.place_of(name) is some(:band(index)) {
    "Band {board.letters()[index]}"
  } else {
    "Unmatched"
  }
}

// What could become of a roll in the pile.
pub type Prospect = joins(Fit) | pairs(Roll) | nowhere(nearest: Fit?)

pub fn prospect(board: Board, roll: Roll) -> Prospect {
  // A roll is said to fit nowhere exactly when it fits no band, and matches no other unmatched
  // roll.
  spec fits_a_band = any band in board.bands() {
    rest = others(band.rolls, roll.name)
    not rest.is_empty() and fits(board.tolerance(), roll, rest)
  }

  spec has_partner = any other in board.pile() { is_partner(board, roll, other) }
  claim (result is :nowhere(_)) == not (fits_a_band or has_partner)
  claim if result is :joins(fit) { fit.is_within and is_true_of(board, roll, fit) }
  claim if result is :pairs(other) { board.pile().has(other) and is_partner(board, roll, other) }

  nearest = copy fits_of(board, roll).min_by(fit => fit.worst.distance)
  if nearest is some(fit) and fit.is_within { return :joins(fit) }

  tolerance = board.tolerance()
  partner = board.pile().first_where(other => {
    other.name != roll.name and apart(tolerance.formula, roll, other) <= tolerance.limit
  })

  if partner is some(other) { :pairs(other) } else { :nowhere(nearest) }
}

spec fn is_partner(board: Board, roll: Roll, other: Roll) -> Bool {
  other.name != roll.name and fits(board.tolerance(), roll, [other])
}

pub fn Prospect.text(self) -> Text {
  match self {
    :joins(fit) => "Fits band {fit.letter}"
    :pairs(other) => "Could start a band with {other.name}"
    :nowhere(some(fit)) => "Fits nowhere. Nearest is {fit.letter}, at ΔE\u{a0}{fit.worst.distance}"
    :nowhere(none) => "Fits nowhere"
  }
}

// In a band, a card has its distance from the card above. In the pile, it has its prospect.
pub data Card { roll: Roll, step: Distance? = none, prospect: Prospect? = none }

pub fn band_cards(board: Board) -> List<List<Card>> {
  formula = board.tolerance().formula
  board.bands().map(band => {
    List.filled_by(band.rolls.size, i => Card {
      roll: band.rolls[i],
      step: if i == 0 { none } else { apart(formula, band.rolls[i - 1], band.rolls[i]) },
    })
  })
}

pub fn pile_cards(board: Board) -> List<Card> {
  board.pile().map(roll => Card { roll, prospect: prospect(board, roll) })
}

// Says where an order is cut from, or why it can't be.
pub fn verdict(bands: [Band], longest_unheld: Meters?, outcome: Outcome) -> Text {
  if outcome.band is some(band) {
    state = if outcome.order.is_released_or_cut() { "Released" } else { "Planned" }
    return "{state} from band {letters(bands)[band]}"
  }

  longest = longest_unheld else return "There's no band to cut it from"
  if outcome.order.need() <= longest { return "No room was found beside the orders above it" }
  "The longest band is {meters(outcome.order.need() - longest)} short"
}

// The rolls that an order takes, with the meter marks of any that it only takes part of.
pub fn cut_list(band: Band, outcome: Outcome) -> Text {
  parts = outcome.pieces.map(piece => {
    is_whole = band.rolls.any(roll => roll.name == piece.roll and roll.length == piece.length())
    if is_whole { piece.roll } else { "{piece.roll} ({meters(piece.from)} to {meters(piece.to)})" }
  })

  parts.join(", ")
}

// What a cut order took from each roll. Its marks no longer mean anything, so they're left out.
pub fn usage(order: Order) -> Text {
  var parts = List<Text>()
  for roll in Set.of(order.held.map(piece => piece.roll)) {
    parts.push("{meters(meters_on(roll, order.held))} of {roll}")
  }

  parts.join(", ")
}

// Part of a band's ribbon, measured from the start of its first roll.
pub data Stretch { from: Meters, to: Meters }

// Where an order's pieces lie along its band. Those that touch are one stretch.
pub fn stretches(band: Band, outcome: Outcome) -> List<Stretch> {
  var found = List<Stretch>(), start: Meters = 0
  for roll in band.rolls {
    for piece in outcome.pieces.filter(piece => piece.roll == roll.name) {
      if found.last()?.to == start + piece.from {
        found[found.size - 1].to = start + piece.to
      } else {
        found.push(Stretch { from: start + piece.from, to: start + piece.to })
      }
    }

    start += roll.length
  }

  found
}

// The orders' names, as in "Coats, Vests and Caps".
pub fn named(orders: [Order]) -> Text {
  names = orders.map(order => order.name)
  if names.size <= 2 { return names.join(" and ") }
  "{names[..names.size - 1].join(", ")} and {names[names.size - 1]}"
}

expect [meters(0), meters(0.05), meters(1204.5)] == ["0\u{a0}m", "0.05\u{a0}m", "1,204.5\u{a0}m"]
