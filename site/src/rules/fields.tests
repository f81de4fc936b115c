// Reading a length and three readings.
import ./helpers { a1, complaints, read_afresh }
import ./paste { Pasted }

test "any roll's numbers read back exactly" (length: Length, color: Lab) {
  text = "x\t{length}\t{color.l}\t{color.a}\t{color.b}"
  expect read_afresh(text) == Pasted { rolls: [Roll { name: "x", length, color }] }
}

test "a unit after a length doesn't change how its comma is read" {
  for unit in ["", "m", " m"] {
    expect read_length("52,5{unit}") == 52.5 and read_length("52,50{unit}") == 52.5
    expect read_length("1,200{unit}") fails Unreadable { .. }
  }
}

test "beside readings with decimal commas, a point may divide a length's thousands" {
  expect complaints("A1;1.200;41,2;-3,1;-20,4")
    == ["1: The length “1.200” could be read two ways. Write it without the point."]
  expect read_afresh("A1;52.500;41.2;-3.1;-20.4").rolls == [a1]
}

type LongRoll = Int where 1000 <= it <= 100_000

test "a length with its thousands marked is read right or refused, in any country's style" (
  meters: LongRoll,
) {
  for (thousands, decimal) in [(",", "."), (".", ","), (" ", ","), ("'", ".")] {
    for ending in ["", " m", "{decimal}00"] {
      length = meters.with_commas().replace(",", thousands) + ending
      pasted = read_afresh("A1\t{length}\t41{decimal}2\t-3\t-20")
      expect pasted.problems.size == 1 or pasted.rolls[0].length == Meters(meters)
    }
  }
}
