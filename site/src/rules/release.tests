// What releasing an order does to a project.
import json
import ./board { Board }
import ./columns
import ./helpers { banded, gray, marks, sketch }
import ./plan { Order }
import ./project { InTheWay, Project }

// Band A is a, b and c, and band B is d and e.
fn starting() -> Project {
  Project(banded([[40, 30, 50], [60, 25]]), orders: [
    Order { id: 1, name: "Coats", garments: 40, each: 2.5 },
    Order { id: 2, name: "Vests", garments: 40, each: 2 },
    Order { id: 3, name: "Caps", garments: 30, each: 0.5 },
    Order { id: 4, name: "Tents", garments: 1, each: 121 },
  ])
}

fn held(project: Project) -> List<Text> { project.orders.map(order => marks(order.held)) }

fn accepted(project: Project) -> List<Bool> {
  project.board.bands().map(band => band.is_accepted())
}

test "a release holds what was planned and accepts that band, which taking back leaves accepted" {
  var project = starting()
  project.release(3)
  expect held(project) == ["", "", "c 30-45", ""] and accepted(project) == [true, false]
  project.take_back(3)
  expect project.orders == starting().orders and accepted(project) == [true, false]
}

test "an order that has no fabric, or has gone, isn't released" {
  var project = starting()
  project.release(4)
  project.release(5)
  expect project == starting()
}

test "a held roll that's alone in its band can't go to a new band, or to another accepted one" {
  var board = banded([[40]])
  board.add(gray("z", 89.5))
  board.move("z", :new_band, 0)
  board.set_accepted(1, true)
  var project = Project(board, orders: [Order { id: 1, name: "Caps", garments: 1, each: 5 }])
  project.release(1)
  for to in [columns.Place.new_band, :band(1)] {
    var moved = copy project.board
    moved.move("a", to, 0)
    expect project.set_board(moved) fails InTheWay { order: Order { name: "Caps", .. } }
  }
}

test "a roll that isn't held leaves a band before one that is, however they're measured again" {
  var project = starting()
  project.release(3)
  project.take_in([gray("a", 70), gray("b", 70), gray("c", 90)], :pile)
  expect sketch(project.board) == "c | d e / a b"
  expect project.take_in([gray("c", 90, length: 49)], :pile) fails InTheWay { .. }
}

test "a save whose holds were spoiled by hand isn't believed" {
  var project = starting()
  project.release(1)
  project.release(3)
  saved = json.encode(project)
  expect json.try_decode<Project>(saved) == project
  caps = `"roll":"c","from":30.00,"to":45.00`
  for (right, wrong) in [
    (caps, `"roll":"c","from":29.99,"to":44.99`),
    (caps, `"roll":"c","from":35.01,"to":50.01`),
    (caps, `"roll":"c","from":30.00,"to":44.99`),
    (caps, `"roll":"z","from":30.00,"to":45.00`),
    (`"roll":"b"`, `"roll":"d"`),
    (`"roll":"b"`, `"roll":"a"`),
    (`"is_accepted":true`, `"is_accepted":false`),
  ] {
    expect json.try_decode<Project>(saved.replace(right, wrong)) is none
  }
}
