// The cutting plan. A band is treated as one long ribbon, its rolls end to end, and each order that
// fits is promised a stretch of one ribbon.
import ./band { Band }
import ./packing
import ./roll { Length, Meters, Roll }

pub type Garments = Int where 1 <= it <= 1_000_000, "An order is for 1 to 1,000,000 garments."

pub data Order { key id: Int, name: Text, garments: Garments, each: Length }

pub fn Order.need(self) -> Meters {
  claim result.units == @garments * @each.units

  @each * @garments
}

// Part of a band, measured from the start of its first roll.
pub data Stretch { band: Size, from: Meters, to: Meters }

// Part of the roll at `position` in a band, measured from the start of that roll.
pub data Cut { position: Size, from: Meters, to: Meters }

pub fn Cut.length(self) -> Meters { @to - @from }

// An order that can't be cut from one band has no stretch and no cuts.
pub data Outcome { order: Order, stretch: Stretch?, cuts: List<Cut> }

// Gives each order its outcome. Where they compete for fabric, the earlier one gets it.
pub fn plan(bands: [Band], orders: [Order]) -> List<Outcome> {
  claim result.size == orders.size and every i, outcome in result { outcome.order == orders[i] }

  // No length of fabric is promised to two orders.
  claim every i, one in result {
    every j, other in result { i == j or not share_fabric(one, other) }
  }

  // An order gets exactly what it needs, from rolls of one band that are long enough, or nothing.
  claim every outcome in result {
    if outcome.stretch is some(stretch) {
      stretch.band < bands.size
        and are_real(outcome.cuts, bands[stretch.band].rolls)
        and outcome.cuts.sum(cut => cut.to - cut.from) == outcome.order.need()
    } else {
      outcome.cuts.is_empty()
    }
  }

  // No band is promised more fabric than it has.
  claim every index, band in bands {
    result.sum(other => meters_in(other, index)) <= band.length()
  }

  // An order is turned down only if no band has that much left unpromised.
  claim every outcome in result {
    outcome.stretch is not none or every index, band in bands {
      band.length() - result.sum(other => meters_in(other, index)) < outcome.order.need()
    }
  }

  // Nor is it turned down for a later order: the earlier ones alone leave it no room.
  claim every at, outcome in result {
    outcome.stretch is not none or has_no_room(bands, result[..at], outcome.order)
  }

  suggested = packing.suggest(bands.map(band => band.length()), orders.map(order => order.need()))
  var used: List<Meters> = List.filled(bands.size, 0)
  var outcomes = List<Outcome>()
  for i, order in orders {
    invariant used.size == bands.size and outcomes.size == i
    invariant every at, outcome in outcomes {
      outcome.order == orders[at] and is_sound(outcome, bands, used)
    }

    invariant every j, one in outcomes {
      every k, other in outcomes { j == k or not share_fabric(one, other) }
    }

    invariant every index in 0..bands.size {
      0 <= used[index] <= bands[index].length()
        and used[index] == outcomes.sum(other => meters_in(other, index))
    }

    invariant every at, outcome in outcomes {
      outcome.stretch is not none or has_no_room(bands, outcomes[..at], outcome.order)
    }

    band = band_for(order.need(), suggested[i], bands, used) else {
      outcomes.push(Outcome { order, stretch: none, cuts: [] })
      continue
    }

    stretch = Stretch { band, from: used[band], to: used[band] + order.need() }
    outcomes.push(Outcome { order, stretch, cuts: cuts_for(stretch, bands[band].rolls) })
    used[band] = stretch.to
  }

  outcomes
}

// The band that was suggested if it has room, or else any that has.
fn band_for(need: Meters, suggested: Size?, bands: [Band], used: [Meters]) -> Size? {
  proved require used.size == bands.size
  claim if result is some(band) {
    band < bands.size and used[band] + need <= bands[band].length()
  } else {
    every index, band in bands { used[index] + need > band.length() }
  }

  if suggested is some(index) and used[index] + need <= bands[index].length() { return index }
  for index, band in bands {
    if used[index] + need <= band.length() { return index }
  }

  none
}

// What stays true of an outcome while later orders are planned, as `used` grows.
spec fn is_sound(outcome: Outcome, bands: [Band], used: [Meters]) -> Bool {
  need = outcome.order.need()
  stretch = outcome.stretch
    else return outcome.cuts.is_empty()
      and every index, band in bands { used[index] + need > band.length() }

  stretch.band < bands.size
    and stretch.to <= used[stretch.band]
    and are_real(outcome.cuts, bands[stretch.band].rolls)
    and outcome.cuts.sum(cut => cut.to - cut.from) == need
    and every cut in outcome.cuts { is_inside(cut, stretch, bands[stretch.band].rolls) }
}

spec fn has_no_room(bands: [Band], earlier: [Outcome], order: Order) -> Bool {
  every index, band in bands {
    band.rolls.sum(roll => roll.length) - earlier.sum(other => meters_in(other, index))
      < order.need()
  }
}

fn meters_in(outcome: Outcome, band: Size) -> Meters {
  if outcome.stretch?.band == band { outcome.order.need() } else { 0 }
}

spec fn share_fabric(one: Outcome, other: Outcome) -> Bool {
  one.stretch?.band == other.stretch?.band and any a in one.cuts {
    any b in other.cuts { a.position == b.position and a.from < b.to and b.from < a.to }
  }
}

// Each cut lies within its roll, and no roll is listed twice.
spec fn are_real(cuts: [Cut], rolls: [Roll]) -> Bool {
  (every cut in cuts {
    cut.position < rolls.size and 0 <= cut.from < cut.to <= rolls[cut.position].length
  }) and every i in 1..cuts.size { cuts[i - 1].position < cuts[i].position }
}

fn cuts_for(stretch: Stretch, rolls: [Roll]) -> List<Cut> {
  proved require 0 <= stretch.from <= stretch.to <= start_of(rolls, rolls.size)
  claim are_real(result, rolls)
    and result.sum(cut => cut.to - cut.from) == stretch.to - stretch.from
  claim every cut in result { is_inside(cut, stretch, rolls) }

  var cuts = List<Cut>(), start: Meters = 0
  for position, roll in rolls {
    invariant start == start_of(rolls, position) and are_real(cuts, rolls)
    invariant every cut in cuts { cut.position < position and is_inside(cut, stretch, rolls) }
    invariant cuts.sum(cut => cut.to - cut.from) == max(min(start, stretch.to) - stretch.from, 0)

    from = max(stretch.from - start, 0)
    to = min(stretch.to - start, roll.length)
    if from < to { cuts.push(Cut { position, from, to }) }
    start += roll.length
  }

  cuts
}

spec fn start_of(rolls: [Roll], position: Int) -> Meters {
  rolls[..position].sum(roll => roll.length)
}

spec fn is_inside(cut: Cut, stretch: Stretch, rolls: [Roll]) -> Bool {
  start = start_of(rolls, cut.position)
  stretch.from <= start + cut.from and start + cut.to <= stretch.to
}

// How much of a band has been promised.
pub fn promised(outcomes: [Outcome], band: Size) -> Meters {
  outcomes.sum(outcome => meters_in(outcome, band))
}
