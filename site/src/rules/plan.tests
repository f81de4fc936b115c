import ./helpers { gray }

fn bands_of(lengths: [List<Length>]) -> List<Band> {
  lengths.map(rolls => Band { rolls: rolls.map(length => gray("r", 50, length: length)) })
}

fn orders_of(needs: [Length]) -> List<Order> {
  List.filled_by(needs.size, id => Order { id, name: "{id}", garments: 1, each: needs[id] })
}

fn chosen(lengths: [Length], needs: [Length]) -> List<Size?> {
  plan(bands_of(lengths.map(length => [length])), orders_of(needs)).map(it => it.stretch?.band)
}

test "two orders share a roll end to end" {
  outcomes = plan(bands_of([[40, 30, 50]]), orders_of([55.5, 64.5]))
  expect outcomes[0].cuts
    == [Cut { position: 0, from: 0, to: 40 }, Cut { position: 1, from: 0, to: 15.5 }]
  expect outcomes[1].cuts
    == [Cut { position: 1, from: 15.5, to: 30 }, Cut { position: 2, from: 0, to: 50 }]
  expect promised(outcomes, 0) == 120 and promised(outcomes, 1) == 0
}

test "an order is never split between bands, and a centimeter short is short" {
  expect chosen([60, 60], [60.01, 60]) == [none, 0]
  expect chosen([], [1]) == [none]
}

test "an earlier order is moved to make room for a later one, but isn't dropped" {
  expect chosen([70, 100], [50, 50, 70]) == [1, 1, 0]
  expect chosen([100], [60, 50, 50, 40]) == [0, none, none, 0]
}

type Small = Int where 1 <= it <= 12

// Tries every way of giving these needs to three bands.
fn can_serve(lengths: [Int], needs: [Int]) -> Bool {
  for code in 0..3.pow(needs.size) {
    var spare: List<Int> = lengths
    for i, need in needs { spare[code / 3.pow(i) % 3] -= need }
    if spare.all(left => left >= 0) { return true }
  }

  false
}

test "an order is served whenever any arrangement has room for it" (
  lengths: [Small; 3],
  needs: [Small; 6],
) {
  found = chosen(lengths.map(n => Meters(n + 4)), needs.map(n => Meters(n)))
  var served = List<Int>()
  for i, need in needs {
    has_room = can_serve(lengths.map(n => n + 4), served + [need])
    expect (found[i] is not none) == has_room
    if has_room { served.push(need) }
  }
}

test "orders that fill three bands to the last meter are all served" (needs: [Small; 8]) {
  lengths = [0, 1, 2].map(band => List.filled_by(8, i => needs[i] * Int(i % 3 == band)).sum())
  expect chosen(lengths.map(n => Meters(n)), needs.map(n => Meters(n)))
    .all(band => band is not none)
}

// A band has room for one order of 51 m. Trying every arrangement of 21 of them would take years.
test "a hopeless search gives up, and drops neither an earlier order nor a later one" {
  found = chosen(List.filled(20, 100), List.filled(21, 51) + [49])
  expect found.find(none) == 20 and found.count(band => band is none) == 1
}
