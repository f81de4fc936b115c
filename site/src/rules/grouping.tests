import ./formulas { Formula }
import ./helpers { Dyeing, dyed, gray, within_one }
import ./roll { apart }

fn proposed(rolls: [Roll]) -> List<Text> {
  propose(within_one, rolls).map(names => names.join(" "))
}

test "a chain of near neighbors isn't one band, and the longer half wins the middle roll" {
  expect proposed([gray("a", 51.6, length: 10), gray("b", 50.8), gray("c", 50)]) == ["b c"]
  expect proposed([gray("a", 51.6, length: 90), gray("b", 50.8), gray("c", 50)]) == ["a b"]
}

test "the longest band gives way if that saves two rolls from the pile" {
  middle = [gray("b", 51.6, length: 90), gray("c", 50.8, length: 90)]
  expect proposed([gray("a", 52.4), gray("d", 50)] + middle).sorted() == ["a b", "c d"]
}

test "no rolls, one roll and identical rolls" {
  expect proposed([]).is_empty() and proposed([gray("a", 50)]).is_empty()
  expect proposed([gray("b", 50), gray("a", 50)]) == ["a b"]
}

test "a proposal's bands match, and a roll that's left out matches no band and no other such roll" (
  recipes: List<Dyeing>,
  formula: Formula,
) {
  (rolls, tolerance) = (dyed(recipes), Tolerance { formula, limit: 0.6 })
  proposal = propose(tolerance, rolls)
  expect proposal == propose(tolerance, rolls.reversed())

  bands = proposal.map(names => rolls.filter(roll => names.has(roll.name)))
  left_out = rolls.filter(roll => not bands.any(band => band.has(roll)))
  expect proposal.sum(names => names.size) + left_out.size == rolls.size
  for band in bands {
    expect band.all(one => band.all(other => apart(formula, one, other) <= 0.6))
    expect left_out.all(one => band.any(other => apart(formula, one, other) > 0.6))
  }

  expect left_out.all(
    one => left_out.all(other => one == other or apart(formula, one, other) > 0.6)
  )
}
