import ./color { Lab }
import ./helpers { banded, gray, piled }
import ./plan { Order }

fn told(one: Lab, other: Lab) -> Text {
  difference(Pair {
    one: Roll { name: "p", length: 1, color: one },
    other: Roll { name: "q", length: 1, color: other },
    distance: 0,
  })
}

test "a difference is told in the right direction on each axis" {
  (one, other) = (Lab { l: 40, a: 1, b: -2 }, Lab { l: 40.5, a: 0.75, b: -1 })
  expect told(one, other) == "p is 0.50 darker, 0.25 redder, 1.00 bluer."
  expect told(other, one) == "p is 0.50 lighter, 0.25 greener, 1.00 yellower."
  expect told(one, Lab { ..one, b: -3 }) == "p is 1.00 yellower."
  expect told(one, one) == "Their readings are the same."
}

test "an unmatched roll at exactly the tolerance fits, and a hundredth past it doesn't" {
  var board = piled([gray("a", 50), gray("x", 51), gray("y", 48.99), gray("z", 52)])
  expect prospect(piled([gray("a", 50)]), gray("a", 50)).text() == "Fits nowhere"
  board.move("a", :new_band, 0)
  expect pile_cards(board).map(card => card.prospect?.text() else "")
    == ["Fits band A", "Fits nowhere. Nearest is A, at ΔE\u{a0}1.01", "Could start a band with x"]
}

test "a cut's meter marks are shown unless it takes the whole roll" {
  board = banded([[10, 10, 10, 10, 10]])
  band = board.bands()[0]
  needs: List<roll.Length> = [2.5, 5.25, 27.25, 15]
  orders = List.filled_by(4, id => Order { id, name: "", garments: 1, each: needs[id] })
  lists = plan.plan(board, orders).map(outcome => cut_list(band, outcome).replace("\u{a0}", " "))
  expect lists == [
    "a (0 m to 2.5 m)",
    "a (2.5 m to 7.75 m)",
    "a (7.75 m to 10 m), b, c, d (0 m to 5 m)",
    "d (5 m to 10 m), e",
  ]
}

test "orders are named in a list" {
  orders = ["Coats", "Vests", "Caps"].map(name => Order { id: 0, name, garments: 1, each: 1 })
  expect [0, 1, 2, 3].map(count => named(orders[..count]))
    == ["", "Coats", "Coats and Vests", "Coats, Vests and Caps"]
}
