// Lines that sum up other lines.
import ./helpers { complaints, gray, read_afresh, stock_of }
import ./lines { Problem }
import ./new_names { read_new_name }

test "totals don't keep out the nameless rolls above them" {
  text = "50 40 0 0\nSum: 50 40 0 0\nMEAN 50 40 0 0"
  expect read_afresh(text).rolls == [gray("Roll 1", 40)]
  expect complaints(text) == [
    "2: “Sum:” sums up other lines, and isn't a roll.",
    "3: “MEAN” sums up other lines, and isn't a roll.",
  ]
}

const sums_up: List<Text> = [
  "Total", "Totals", "Subtotal", "Sum", "Average", "Mean", "Avg", "Min", "Max", "Std Dev",
  "Grand Total", "Lot 7 Total", "Grand\u{a0}Total",
]

const only_looks_so: List<Text> = [
  "Total-7", "Total 7", "Nototal", "L7-Total", "Maxi", "Lot Sum", "Std",
]

type Capitals = given | upper | lower
type Colon = without | close | spaced
type LabelPlace = name | first_cell | note
data Label { word: u8, capitals: Capitals, colon: Colon }

fn Label.spelled(self, words: [Text]) -> Text {
  word = words[Int(@word) % words.size]
  cased = match @capitals {
    :given => word
    :upper => word.upper_ascii()
    :lower => word.lower_ascii()
  }

  cased + ["", ":", " :"][Int(@colon)]
}

test "a sheet gives just its rolls' meters, however its summary is worded and wherever it's labeled" (
  label: Label,
  is_summary_word: Bool,
  place: LabelPlace,
  has_names: Bool,
) {
  word = label.spelled(if is_summary_word { sums_up } else { only_looks_so })
  last = match place {
    :name => "L7,{word},100,40,1,2,ok"
    :first_cell => "{word},2,100,40,1,2,ok"
    :note => "L7,R3,100,40,1,2,{word}"
  }

  (one, other) = if has_names { ("R1", "R2") } else { ("", "") }
  pasted =
    read_afresh("Lot,Roll,Length,L*,a*,b*,Note\nL7,{one},50,40,1,2,\nL7,{other},50,40,1,2,\n{last}")
  lengths = pasted.rolls.map(roll => roll.length)
  if is_summary_word and place != :note {
    message = "“{word}” sums up other lines, and isn't a roll."
    expect lengths == [50, 50] and pasted.problems == [Problem { line: 4, message }]
  } else {
    expect lengths == if has_names { [50, 50, 100] } else { [100] }
  }

  given = read_new_name(word, "b", stock_of([gray("b", 50)])) catch e { e.message }
  expect (given == word) == not is_summary_word
}
