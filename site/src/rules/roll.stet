// A roll of fabric, and what it means for rolls to match.
import ./color { Distance, Lab, Tolerance }
import ./formulas { Formula }

pub type Meters = Decimal(2)
pub type Length = Meters where 0 < it <= 100_000, "A length runs from 0.01 to 100,000 m."

// A roll is known by its name, which no other roll on its board has.
pub data Roll { key name: Text, length: Length, color: Lab }

// Two rolls, and how far apart their colors are.
pub data Pair { one: Roll, other: Roll, distance: Distance }

// The roll by the last of these measurements that has its name, or as it is if none has.
pub fn latest(roll: Roll, measured: [Roll]) -> Roll {
  measured.last_where(other => other.name == roll.name) else roll
}

pub spec fn is_named(rolls: [Roll], name: Str) -> Bool {
  any roll in rolls { roll.name == name }
}

// The roll that had this name has the new one. All else is as it was.
pub fn renamed(rolls: [Roll], name: Str, new_name: Str) -> List<Roll> {
  claim are_renamed(result, rolls, name, new_name)
  claim every roll: Roll {
    not rolls.has(Roll { ..roll, name }) or result.has(Roll { ..roll, name: new_name })
  }

  claim every other: Text {
    result.count(roll => roll.name == other)
      == (if other == name { 0 } else { rolls.count(roll => roll.name == other) })
        + (if other == new_name { rolls.count(roll => roll.name == name) } else { 0 })
  }

  rolls.map(roll => if roll.name == name { Roll { ..roll, name: new_name } } else { roll })
}

pub spec fn are_renamed(after: [Roll], before: [Roll], name: Str, new_name: Str) -> Bool {
  after.size == before.size and every at, was in before {
    after[at].name == (if was.name == name { new_name } else { was.name })
      and after[at].length == was.length
      and after[at].color == was.color
  }
}

pub proof fn keep_their_lightness(after: [Roll], before: [Roll], name: Str, new_name: Str) {
  require are_renamed(after, before, name, new_name)
  claim after.sum(roll => roll.color.l) == before.sum(roll => roll.color.l)

  if not before.is_empty() {
    keep_their_lightness(after[1..], before[1..], name, new_name)
  }
}

pub fn apart(formula: Formula, one: Roll, other: Roll) -> Distance {
  color.distance(formula, one.color, other.color)
}

// The rule of the board: any two of these rolls can be sewn into one garment.
pub spec fn all_match(tolerance: Tolerance, rolls: [Roll]) -> Bool {
  every one in rolls {
    every other in rolls { apart(tolerance.formula, one, other) <= tolerance.limit }
  }
}

// Pairs `one` with whichever of `rolls` is least like it.
pub fn farthest(formula: Formula, one: Roll, rolls: [Roll]) -> Pair? {
  claim (result is none) == rolls.is_empty()
  claim if result is some(pair) {
    pair.one == one
      and rolls.has(pair.other)
      and pair.distance == apart(formula, one, pair.other)
      and every other in rolls { apart(formula, one, other) <= pair.distance }
  }

  other = try rolls.max_by(other => apart(formula, one, other))
  Pair { one, other, distance: apart(formula, one, other) }
}

// The two of these rolls that are least alike. A roll that's alone is paired with itself.
pub fn widest_pair(formula: Formula, rolls: [Roll]) -> Pair? {
  claim (result is none) == rolls.is_empty()
  claim if result is some(pair) { is_widest(formula, pair, rolls) }

  var widest: Pair? = none
  for one in rolls {
    pair = farthest(formula, one, rolls) else continue
    if widest is some(known) and known.distance >= pair.distance { continue }
    widest = pair
  }

  widest
}

pub spec fn is_widest(formula: Formula, pair: Pair, rolls: [Roll]) -> Bool {
  rolls.has(pair.one)
    and rolls.has(pair.other)
    and pair.distance == apart(formula, pair.one, pair.other)
    and every one in rolls {
      every other in rolls { apart(formula, one, other) <= pair.distance }
    }
}

// The worst mismatch that `one` would have among `rolls`, or none if it matches them all.
pub fn mismatch(tolerance: Tolerance, one: Roll, rolls: [Roll]) -> Pair? {
  claim (result is none) == fits(tolerance, one, rolls)
  claim if result is some(pair) { is_worst_mismatch(tolerance, pair, one, rolls) }

  pair = try farthest(tolerance.formula, one, rolls)
  if pair.distance > tolerance.limit { pair } else { none }
}

pub spec fn fits(tolerance: Tolerance, one: Roll, rolls: [Roll]) -> Bool {
  every other in rolls { apart(tolerance.formula, one, other) <= tolerance.limit }
}

pub spec fn is_worst_mismatch(tolerance: Tolerance, pair: Pair, one: Roll, rolls: [Roll]) -> Bool {
  pair.one == one
    and rolls.has(pair.other)
    and pair.distance == apart(tolerance.formula, one, pair.other)
    and pair.distance > tolerance.limit
    and every other in rolls { apart(tolerance.formula, one, other) <= pair.distance }
}

pub fn measured_again(rolls: [Roll], measured: [Roll]) -> List<Roll> {
  claim result == rolls.map(roll => latest(roll, measured))
  claim every name: Text {
    result.count(roll => roll.name == name) == rolls.count(roll => roll.name == name)
  }

  claim every roll: Roll { not rolls.has(roll) or result.has(latest(roll, measured)) }
  claim every roll: Roll {
    is_named(measured, roll.name) or result.count_of(roll) == rolls.count_of(roll)
  }

  rolls.map(roll => latest(roll, measured))
}

// Divides a band that's been measured again into the rolls that stay and those that leave. The ones
// whose color is as it was come first, and then those that clash with the fewest others.
pub fn stay_and_leave(
  tolerance: Tolerance,
  before: [Roll],
  now: [Roll],
) -> (List<Roll>, List<Roll>) {
  claim all_match(tolerance, result.0) and is_permutation(result.0 + result.1, now)
  claim if all_match(tolerance, now) { result.0 == now }

  if now.all(roll => mismatch(tolerance, roll, now) is none) { return (now, []) }
  ranks = now.map(roll => {
    if before.any(was => was.name == roll.name and was.color == roll.color) { return (-1, roll) }
    (now.count(other => apart(tolerance.formula, roll, other) > tolerance.limit), roll)
  })

  var staying = List<Roll>()
  for (_, roll) in ranks.sorted_by(rank => rank.0) {
    invariant all_match(tolerance, staying)

    if mismatch(tolerance, roll, staying) is none { staying.push(roll) }
  }

  (now.filter(roll => staying.has(roll)), now.filter(roll => not staying.has(roll)))
}
