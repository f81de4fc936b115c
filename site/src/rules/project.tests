import ./color { Tolerance }
import ./helpers { Dyeing, dyed, gray, piled, sketch }
import ./roll { mismatch }

test "a project comes back from its saved text" (recipes: List<Dyeing>, orders: List<Order>) {
  var board = piled(dyed(recipes))
  board.regroup(Tolerance { formula: :ciede2000, limit: 0.6 })
  if not board.bands().is_empty() { board.set_accepted(0, true) }
  coats = Order { id: 0, name: "Coats", garments: 1, each: 15 }
  var project = Project {
    board,
    orders: [coats] + orders.map(order => Order { ..order, held: [] }),
  }

  project.release(0)
  expect json.try_decode<Project>(json.encode(project)) == project
}

// People have text like this in their browsers, so don't change it to suit the code.
const first_release_save = """
  \{"board":\{"tolerance":\{"formula":"cmc","limit":0.75},
  "bands":[\{"rolls":[\{"name":"b","length":30.25,"color":\{"l":59.6,"a":0.1,"b":-0.2}},
  \{"name":"a","length":40,"color":\{"l":60,"a":0,"b":0}}],"is_accepted":true}],
  "pile":[\{"name":"x","length":99,"color":\{"l":55,"a":0,"b":0}}]},
  "orders":[\{"id":3,"name":"Coats","garments":10,"each":4.5}]}
  """

test "what the first release saved is still read" {
  project = json.decode<Project>(first_release_save)
  expect sketch(project.board) == "b a / x"
  expect project.board.tolerance() == Tolerance { formula: :cmc, limit: 0.75 }
  expect project.board.bands().map(band => (band.length(), band.is_accepted())) == [(70.25, true)]
  expect project.board.find("b")?.color == color.Lab { l: 59.6, a: 0.1, b: -0.2 }
  expect project.orders == [Order { id: 3, name: "Coats", garments: 10, each: 4.5 }]
}

test "a paste leaves an accepted band alone, apart from a roll that no longer matches it" {
  var project = Project { board: piled([]) }
  project.take_in([gray("a", 50.4), gray("b", 50.2), gray("c", 50)], :regroup)
  project.board.set_accepted(0, true)
  project.take_in([gray("b", 51.1), gray("y", 50.3)], :regroup)
  expect sketch(project.board) == "b y | a c /"
}

test "changing an order changes that one, and one that has gone isn't brought back" {
  coats = Order { id: 0, name: "Coats", garments: 1, each: 1 }
  var project = Project { board: piled([]) }
  for _ in 0..3 { project.add_order(coats) }
  project.update_order(Order { ..project.orders[1], garments: 7 })
  project.update_order(Order { ..coats, id: 99, garments: 8 })
  expect project.orders.map(order => order.garments) == [1, 7, 1]
}

// Each is more than 1 from the others' old readings, as after the instrument was calibrated.
test "an accepted band whose rolls are all measured again stays whole if they still match" {
  var project = Project { board: piled([]) }
  project.take_in([gray("a", 60), gray("b", 59.6), gray("c", 59.2)], :regroup)
  project.board.set_accepted(0, true)
  project.take_in([gray("a", 62), gray("b", 61.6), gray("c", 61.2)], :regroup)
  expect sketch(project.board) == "a b c /" and project.board.bands()[0].is_accepted()
}

test "a roll leaves its band only for a new color that doesn't match those who stay" (
  first: [Dyeing; 8],
  again: List<Dyeing>,
) {
  var before = Project { board: piled([]) }
  before.take_in(dyed(first), :regroup)
  var after = copy before, backward = copy before
  after.take_in(dyed(again), :pile)
  backward.take_in(dyed(again).reversed(), :pile)
  expect after.board.bands() == backward.board.bands()

  for band in before.board.bands() {
    now = band.rolls.filter_map(roll => after.board.find(roll.name))
    stayed = now.filter(roll => not after.board.pile().has(roll))
    expect after.board.bands().any(kept => kept.rolls == stayed)
    for at, roll in now {
      if stayed.has(roll) { continue }
      expect roll.color != band.rolls[at].color
      expect mismatch(after.board.tolerance(), roll, stayed) is not none
    }
  }
}

test "when a whole band is measured again, the odd roll leaves, even if it's the first" {
  var project = Project { board: piled([]) }
  project.take_in([gray("a", 60), gray("b", 59.6), gray("c", 59.2)], :regroup)
  project.take_in([gray("a", 65), gray("b", 61.6), gray("c", 61.2)], :pile)
  expect sketch(project.board) == "b c / a"
}

test "an order that a person added outlasts the sample's, even if it's just like one" {
  var project = sample.project()
  tote_bags = project.orders.pop() else panic("the sample has orders")
  project.add_order(tote_bags)
  project.take_in([gray("a", 60)], :regroup)
  expect project.orders.size == 6
  project.take_in([gray("a", 60)], :replace)
  expect project.orders.map(order => order.name) == ["Tote bags"]
}

test "an order can be added after one that has the largest id" {
  coats = Order { id: Int.max_value(), name: "Coats", garments: 1, each: 1 }
  var project = Project(piled([]), orders: [coats])
  project.add_order(coats)
  expect project.orders.map(order => order.id) == [Int.max_value(), 7]
}
