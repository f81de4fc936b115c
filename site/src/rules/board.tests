import ./helpers { Dyeing, dyed, gray, names, piled, sketch, within_one }

fn three_in_a_band() -> Board {
  var board =
    piled([gray("a", 50.5), gray("b", 50), gray("c", 50.2), gray("x", 51.4), gray("y", 51)])
  board.move("a", :new_band, 0)
  board.move("b", :band(0), 1)
  board.move("c", :band(0), 2)
  board
}

test "a refused move names the worst mismatch, and not the first or the last" {
  var board = three_in_a_band()
  expect board.move("x", :band(0), 0) fails :mismatch(Pair { other: Roll { name: "b", .. }, .. })
  expect sketch(board) == "a b c / x y"
}

test "a roll that's exactly at the tolerance is let in, where it was dropped" {
  var board = three_in_a_band()
  board.move("y", :band(0), 1)
  expect sketch(board) == "a y b c / x"
}

test "a new band takes its place by lightness, and an emptied one goes" {
  var board = three_in_a_band()
  board.move("x", :new_band, 0)
  expect sketch(board) == "x | a b c / y"
  board.move("x", :pile, 1)
  expect sketch(board) == "a b c / y x"
}

test "a roll or a band that has gone can't be moved or moved to" {
  var board = three_in_a_band()
  expect board.move("z", :pile, 0) fails :not_on_board
  expect board.move("y", :band(1), 0) fails :not_on_board
}

test "a roll that's measured again stays in its band only if it still matches" {
  var board = three_in_a_band()
  board.add(gray("b", 51.1))
  expect sketch(board) == "a b c / x y"
  board.add(gray("b", 51.3))
  expect sketch(board) == "a c / x b y"
}

type Few = Size where it <= 4
type Step = add(Few, shade: Few) | remove(Few) | move(Few, to: Few, position: Few)

// The model knows a roll as a name and a number of half steps of L*. Its first list is the pile.
test "a board agrees with plain lists" (steps: List<Step>) {
  var board = piled([]), lists: List<List<(Text, Int)>> = [[]]
  for step in [Step.add(0, 0), :add(1, 2), :add(2, 3), :move(1, 4, 0)] + steps {
    match step {
      :add(number, shade) => {
        if board.find("{number}") is not none { continue }
        board.add(gray("{number}", color.Reading.units(5000 + 50 * shade)))
        lists[0].push(("{number}", shade))
      }
      :remove(number) => {
        board.remove("{number}")
        for edit list in lists { list.retain(roll => roll.0 != "{number}") }
      }
      :move(number, to, position) => {
        moved =
          copy lists.flat_map(list => list).first_where(roll => roll.0 == "{number}") else continue
        is_new = to >= lists.size
        place: Place = if to == 0 { :pile } else if is_new { :new_band } else { :band(to - 1) }
        if to > 0 and not is_new and lists[to].any(roll => (roll.1 - moved.1).abs() > 2) {
          expect board.move(moved.0, place, position) fails :mismatch(_)
          continue
        }

        board.move(moved.0, place, position)
        for edit list in lists { list.retain(roll => roll != moved) }
        if is_new {
          lists.push([moved])
        } else {
          lists[to].insert(min(position, lists[to].size), moved)
        }
      }
    }

    bands = lists[1..].filter(list => not list.is_empty())
    lists = [lists[0]] + bands.sorted_by(list => -list.sum(roll => roll.1) * 60 / list.size)
    shown = [names(board.pile())] + board.bands().map(band => names(band.rolls))
    expect shown == lists.map(list => list.map(roll => roll.0).join(" "))
  }
}

test "regrouping leaves an accepted band alone, and won't tighten past it" {
  var board = three_in_a_band()
  board.set_accepted(0, true)
  board.regroup(Tolerance { formula: :cie76, limit: 5 })
  expect sketch(board) == "x y | a b c /"
  expect board.regroup(Tolerance { formula: :cie76, limit: 0.49 }) fails TooTight { band: 1, .. }
  board.set_accepted(1, false)
  board.regroup(Tolerance { formula: :cie76, limit: 0.25 })
  expect sketch(board) == "c b / x y a"
}

test "regrouping makes the bands that were proposed, in their order" (recipes: List<Dyeing>) {
  tolerance = Tolerance { formula: :cmc, limit: 0.6 }
  var board = piled(dyed(recipes))
  board.regroup(tolerance)
  proposed = grouping.propose(tolerance, dyed(recipes)).map(band => band.join(" "))
  expect board.bands().map(band => names(band.rolls)).sorted() == proposed.sorted()
}

test "smoothing a band puts like beside like" {
  var board = three_in_a_band()
  board.smooth(0)
  expect sketch(board) == "a c b / x y"
}

test "a board is loaded as it was saved" (recipes: List<Dyeing>) {
  var board = piled(dyed(recipes))
  board.regroup(Tolerance { formula: :cmc, limit: 0.6 })
  if not board.bands().is_empty() { board.set_accepted(board.bands().size - 1, true) }
  expect Board.from_stand_in(board.stand_in()) == board
}

test "a saved board that breaks the rules isn't believed" {
  var saved = three_in_a_band().stand_in()
  saved.tolerance.limit = 0.4
  expect Board.from_stand_in(saved).map(board => sketch(board)) == "a c / b x y"
  saved.pile.push(gray("a", 70))
  expect Board.from_stand_in(saved) is none
}

test "a save that has no letters is lettered from the left, whichever bands were accepted" (
  are_accepted: [Bool; 5],
) {
  bands = List.filled_by(5, i => {
    SavedBand { rolls: [gray("{i}", color.Reading(90 - 10 * i))], is_accepted: are_accepted[i] }
  })

  loaded = Board.from_stand_in(Saved { tolerance: within_one, bands, pile: [] })
  expect loaded?.letters() == ["A", "B", "C", "D", "E"]
}

test "of two saved bands that have one letter, the second is reopened" {
  var board = three_in_a_band()
  board.move("x", :new_band, 0)
  var saved = board.stand_in()
  for edit band in saved.bands { band = SavedBand { ..band, is_accepted: true, letter: 26 } }
  loaded = Board.from_stand_in(saved) else panic("no name is there twice")
  expect sketch(loaded) == "x | a b c / y" and loaded.letters() == ["AA", "A"]
  expect loaded.bands().map(band => band.is_accepted()) == [true, false]
}
