// How a paste is divided into lines and cells, and which lines lack a value.
import ./helpers { a1, complaints, names, read_afresh }
import ./paste { Pasted }

test "a roll is read however its line is divided" {
  for text in [
    "A1\t52.5\t41.2\t-3.1\t-20.4\t\t\r\n\r\n",
    "A1, 52.5, 41.2, -3.1, -20.4",
    "A1;52,5;41,2;-3,1;-20,4",
    "  A1  52,5 41,2 -3,1 -20,4",
    `"A1","52,5",41.2,−3.1,-20.4`,
    "A1\t52.509 m\t+41.195\t-3.0951\t-20.404",
    "\u{feff}Roll\tLength (m)\tL*\ta*\tb*\nA1\t52.5\t41.2\t-3.1\t-20.4",
    "Barcode,Meters,L,a,b\nA1,52.5,41.2,-3.1,-20.4",
    "b*,a*,L*,Lot,Roll length,Roll no.,Note\n-20.4,-3.1,41.2,7,52.5,A1,",
  ] {
    expect read_afresh(text) == Pasted { rolls: [a1] }
  }
}

type Places = Size where it <= 2

test "a roll reads back however it's divided, and however many decimals each number has" (
  places: [Places; 4],
) {
  numbers = List.filled_by(4, i => [52.25, 41.25, -3.25, -20.25][i].to_fixed(places[i]))
  plain = read_roll("A1", numbers[0], numbers[1], numbers[2], numbers[3])
  for divider in ["\t", ",", ", ", ",  ", " , ", ";", "; ", " ", "  "] {
    line = "A1{divider}{numbers.join(divider)}"
    expect read_afresh(line) == Pasted { rolls: [plain] }
    if not divider.has(',') { expect read_afresh(line.replace(".", ",")).rolls == [plain] }
  }
}

test "a comma after a whole number divides the line, and isn't a decimal mark" {
  expect names(read_afresh("A1, 52, 41, -3, -20").rolls) == "A1"
  expect complaints("A1, 52.5, 41, -3, -20").is_empty()
}

test "lines are read and numbered alike however they end" {
  for ending in ["\n", "\r\n", "\r"] {
    text = ["Roll,Length,L*,a*,b*", "A1,52.5,41.2,-3.1,-20.4", "A2,50", ""].join(ending)
    expect read_afresh(text).rolls == [a1]
      and complaints(text) == ["3: It has 2 values, and needs 5."]
  }
}

test "each bad line is reported by its number, and the good ones are kept" {
  text = """
    101,50,40,1,2

    102,50,40,1
    103,0,40,1,2
    104,50,100.01,1,2
    105,50,40,,2
    106,50,40,1,blue
    101,60,41,1,2
    107;1,200;40;1;2
    108,50,40,1,2,9
    109,50,NaN,1,2
    110,50,40,1,-151
    Twill 60",50,40,1,2
    """
  expect names(read_afresh(text).rolls) == `101 Twill 60"`
  expect complaints(text) == [
    "3: It has 4 values, and needs 5.",
    "4: The length has to be from 0.01 to 100,000 m.",
    "5: L* has to be from 0 to 100.",
    "6: a* is missing.",
    "7: b* “blue” isn't a number.",
    "8: 101 is already listed above.",
    "9: The length “1,200” could be read two ways. Write it without the comma.",
    "10: It has 6 values, and needs 5.",
    "11: L* “NaN” isn't a number.",
    "12: b* has to be from -150 to 150.",
  ]
}

test "a line that's short of its heading isn't read from the wrong columns" {
  expect complaints("Roll No. Length L* a* b* dE\nA1 50 41 30 20 0.4")
    == ["2: It has 6 values, and needs 7."]
  expect read_afresh("Roll Length (m) L* a* b* dE\nA1 52.5 41.2 -3.1 -20.4 0.4").rolls == [a1]
}

test "a numbered roll whose last reading is blank isn't taken for one with no name" {
  expect complaints("101\t50\t40\t1\t") == ["1: b* is missing."]
}

test "a stray number doesn't turn a nameless roll's length into its name" {
  expect complaints("50 40 1 2 7\n50 41 1 2\n50 42 1 2") == ["1: It has 5 values, and needs 4."]
}

// Each of these values would be valid in any column, so only its place can tell what it is.
test "a line that has lost a value is reported, or else read just as it would have been" {
  values = ["11", "12", "13", "14", "15", "16", "17"]
  for heading in ["Roll Length L* a* b* dE Note", "Lot Roll Width b* a* L* Length", ""] {
    whole = if heading == "" { values[..5] } else { values }
    for divider in ["\t", ",", ";", " "] {
      top = heading.replace(" ", divider)
      right = read_afresh("{top}\n{whole.join(divider)}").rolls[0]
      for lost in 0..whole.size {
        (before, after) = (whole[..lost], whole[lost + 1..])
        for rest in [before + [""] + after, before + after] {
          // With no heading, and no gap to show, four numbers are a roll that has no name.
          if heading == "" and (divider == " " or rest.size == 4) { continue }
          pasted = read_afresh("{top}\n{rest.join(divider)}")
          expect pasted.rolls.size + pasted.problems.size == 1
          expect pasted.rolls.all(roll => roll.length == right.length and roll.color == right.color)
        }
      }
    }
  }
}
