import ./helpers { gray, names, read_afresh, stock_of }

test "no text makes the reader panic, or gives two rolls one name" (text: Text) {
  rolls = read_afresh(text).rolls
  expect Set.of(rolls.map(roll => roll.name)).size == rolls.size
}

test "reading stops when the board is full, though a roll that's on it takes no more room" {
  taken = List.filled_by(999, i => gray("r{i}", 50))
  pasted =
    read("r7 1 2 3 4\nfirst 1 2 3 4\nr8 1 2 3 4\nsecond 1 2 3 4\nthird 1 2 3 4", stock_of(taken))
  expect names(pasted.rolls) == "r7 first r8"
  expect pasted.problems
    == [Problem { line: 4, message: "A board holds 1,000 rolls, so reading stopped here." }]
}

test "a line that's left out takes no room on the board" {
  board = List.filled_by(999, i => gray("r{i}", 50))
  pasted = read("R7 1 2 3 4\nTotal 1 2 3 4\nlast 1 2 3 4", stock_of(board))
  expect names(pasted.rolls) == "last" and pasted.problems.size == 2
}
