// Puts a band in an order in which neighbors differ little, so that a garment which is cut across
// the end of one roll and the start of the next shows least.
import ./distances { Distances }
import ./formulas { Formula }
import ./roll { Roll }

// A large band tries only this many rolls as its first, to keep the search quick.
const max_starts = 8

// The names of these rolls in a smoother order, or as they stand if none is found.
pub fn smoothed(formula: Formula, rolls: [Roll]) -> List<Text> {
  distances = Distances(formula, rolls)
  standing: List<Size> = rolls.filter_map(roll => distances.rolls.find(roll))
  found = smoothest(distances, standing)
  distances.names(
    if roughness(distances, found) < roughness(distances, standing) { found } else { standing }
  )
}

// Finds a good order, which isn't always the best. It starts from its lighter end.
pub fn smoothest(distances: Distances, members: [Size]) -> List<Size> {
  light_to_dark = members.sorted()
  var best = untangled(distances, light_to_dark)
  for start in 0..members.size by max(members.size.ceil_div(max_starts), 1) {
    order = untangled(distances, nearest_first(distances, light_to_dark, start))
    if roughness(distances, order) < roughness(distances, best) { best = order }
  }

  if best.size > 1 and best[0] > best[best.size - 1] { best.reverse() }
  best
}

// Steps are squared, since one large step shows more than two small ones.
fn step_cost(distances: Distances, one: Size, other: Size) -> Int {
  step = distances.between(one, other).units
  step * step
}

fn roughness(distances: Distances, order: [Size]) -> Int {
  var total = 0
  for i in 1..order.size { total += step_cost(distances, order[i - 1], order[i]) }
  total
}

fn nearest_first(distances: Distances, members: [Size], start: Size) -> List<Size> {
  var left: List<Size> = members
  var last = left.remove(start)
  var order: List<Size> = [last]
  while left.min_by(other => distances.between(last, other)) is some(nearest) {
    last = nearest
    order.push(last)
    left.retain(other => other != last)
  }

  order
}

// Turns stretches of the order around for as long as that helps, which is known as 2-opt.
fn untangled(distances: Distances, take order: List<Size>) -> List<Size> {
  var has_improved = true
  while has_improved {
    has_improved = false
    for first in 0..order.size {
      for last in first + 1..order.size {
        if gain_from_reversing(distances, order, first, last) <= 0 { continue }
        order[first..last + 1].reverse()
        has_improved = true
      }
    }
  }

  order
}

// Only the steps into the stretch and out of it change.
fn gain_from_reversing(distances: Distances, order: [Size], first: Size, last: Size) -> Int {
  var gain = 0
  if first > 0 {
    before = order[first - 1]
    gain += step_cost(distances, before, order[first]) - step_cost(distances, before, order[last])
  }

  if order.get(last + 1) is some(after) {
    gain += step_cost(distances, order[last], after) - step_cost(distances, order[first], after)
  }

  gain
}
