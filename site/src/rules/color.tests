test "a distance is rounded up to a hundredth, unless it's exact" {
  gray = Lab { l: 50.1, a: 0, b: 0 }
  expect distance(:cie76, gray, Lab { l: 50.7, a: 0.8, b: 0 }) == 1
  expect distance(:cie76, gray, Lab { l: 50.7, a: 0.8, b: 0.01 }) == 1.01
}

test "CIE76 agrees with whole-number arithmetic" (one: Lab, other: Lab) {
  changes = [one.l.units - other.l.units, one.a.units - other.a.units, one.b.units - other.b.units]
  squared = changes.sum(change => change * change)
  found = distance(:cie76, one, other).units
  expect found * found >= squared
  expect found == 0 or (found - 1) * (found - 1) < squared
}

test "CMC takes the worse of its two directions" {
  // It's 1.443 from the first to the second, and 1.538 the other way.
  expect distance(:cmc, Lab { l: 0.9, a: 16.3, b: -2.22 }, Lab { l: 0.7, a: 14.2, b: -1.8 }) == 1.54
}

test "a distance is never less than its formula gives either way, nor a hundredth more" (
  formula: Formula,
  one: Lab,
  other: Lab,
) {
  worse =
    max(formula.measure(one.point(), other.point()), formula.measure(other.point(), one.point()))
  expect -1e-8 < F64(distance(formula, one, other)) - worse < 0.01
}

test "each formula is given the readings in their own places" {
  (one, other) = (Lab { l: 50, a: 2.5, b: 0 }, Lab { l: 73, a: 25, b: -18 })
  expect Formula.all.map(formula => distance(formula, one, other)) == [37.93, 27.15, 36.87]
}

test "every formula gives a real distance for any two colors" (
  formula: Formula,
  one: Lab,
  other: Lab,
) {
  expect 0.0 <= formula.measure(one.point(), other.point()) < 1000.0
  expect (distance(formula, one, other) == 0) == (one == other)
}
