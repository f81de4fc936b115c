import ./helpers { banded, marks }

fn orders_of(needs: [Length]) -> List<Order> {
  List.filled_by(needs.size, id => Order { id, name: "{id}", garments: 1, each: needs[id] })
}

fn chosen(lengths: [Length], needs: [Length]) -> List<Size?> {
  plan(banded(lengths.map(length => [length])), orders_of(needs)).map(it => it.band)
}

test "two orders share a roll end to end" {
  outcomes = plan(banded([[40, 30, 50]]), orders_of([55.5, 64.5]))
  expect marks(outcomes[0].pieces) == "a 0-40, b 0-15.5"
  expect marks(outcomes[1].pieces) == "b 15.5-30, c 0-50"
  expect promised(outcomes, 0) == 120 and promised(outcomes, 1) == 0
}

test "an order is never split between bands, and a centimeter short is short" {
  expect chosen([60, 60], [60.01, 60]) == [none, 0]
  expect chosen([], [1]) == [none]
}

test "an earlier order is moved to make room for a later one, but isn't dropped" {
  expect chosen([70, 100], [50, 50, 70]) == [1, 1, 0]
  expect chosen([100], [60, 50, 50, 40]) == [0, none, none, 0]
}

type Small = Int where 1 <= it <= 12

// Tries every way of giving these needs to three bands.
fn can_serve(lengths: [Int], needs: [Int]) -> Bool {
  for code in 0..3.pow(needs.size) {
    var spare: List<Int> = lengths
    for i, need in needs { spare[code / 3.pow(i) % 3] -= need }
    if spare.all(left => left >= 0) { return true }
  }

  false
}

test "an order is served whenever any arrangement has room for it" (
  lengths: [Small; 3],
  needs: [Small; 6],
) {
  found = chosen(lengths.map(n => Meters(n + 4)), needs.map(n => Meters(n)))
  var served = List<Int>()
  for i, need in needs {
    has_room = can_serve(lengths.map(n => n + 4), served + [need])
    expect (found[i] is not none) == has_room
    if has_room { served.push(need) }
  }
}

test "orders that fill three bands to the last meter are all served" (needs: [Small; 8]) {
  lengths = [0, 1, 2].map(band => List.filled_by(8, i => needs[i] * Int(i % 3 == band)).sum())
  expect chosen(lengths.map(n => Meters(n)), needs.map(n => Meters(n)))
    .all(band => band is not none)
}

// A band has room for one order of 51 m. Trying every arrangement of 21 of them would take years.
test "a hopeless search gives up, and drops neither an earlier order nor a later one" {
  found = chosen(List.filled(20, 100), List.filled(21, 51) + [49])
  expect found.find(none) == 20 and found.count(band => band is none) == 1
}

fn holding(pieces: List<Piece>) -> Order {
  Order { id: 99, name: "held", garments: 1, each: total(pieces), held: pieces }
}

test "a planned order goes around held pieces, wherever their order stands in the list" {
  var board = banded([[40, 30, 50]])
  board.set_accepted(0, true)
  released = holding([Piece { roll: "c", from: 30, to: 45 }, Piece { roll: "a", from: 0, to: 40 }])
  for at in 0..=2 {
    var orders = orders_of([65.01, 65])
    orders.insert(at, released)
    var outcomes = plan(board, orders)
    expect promised(outcomes, 0) == 120 and longest_unheld(board.bands(), orders) == 65
    expect marks(outcomes.remove(at).pieces) == "c 30-45, a 0-40"
    expect outcomes.map(outcome => marks(outcome.pieces)) == ["", "b 0-30, c 0-30, c 45-50"]
  }
}

test "an earlier order is moved to make room beside a released one" {
  var board = banded([[70], [130]])
  board.set_accepted(1, true)
  orders = [holding([Piece { roll: "b", from: 10, to: 40 }])] + orders_of([50, 50, 70])
  expect plan(board, orders).map(outcome => outcome.band) == [1, 1, 1, 0]
}
