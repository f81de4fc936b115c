test "two rolls are compared by the formula that was chosen" {
  one = Roll { name: "p", length: 1, color: Lab { l: 50, a: 2.5, b: 0 } }
  other = Roll { name: "q", length: 1, color: Lab { l: 73, a: 25, b: -18 } }
  expect Formula.all.map(formula => apart(formula, one, other)) == [37.93, 27.15, 36.87]
}
