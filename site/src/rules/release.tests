// What releasing an order, and marking it as cut, do to a project.
import json
import extra/sortable/moves { Move }
import ./board { Board }
import ./color { Distance, Reading, Tolerance }
import ./columns { Place }
import ./helpers { banded, gray, marks, sketch }
import ./piece { Piece }
import ./plan { Order }
import ./project { InTheWay, Intake, Project }
import ./roll { Length, Meters, Roll }

// Band A is a, b and c, and band B is d and e.
fn starting() -> Project {
  Project(banded([[40, 30, 50], [60, 25]]), orders: [
    Order { id: 1, name: "Coats", garments: 40, each: 2.5 },
    Order { id: 2, name: "Vests", garments: 40, each: 2 },
    Order { id: 3, name: "Caps", garments: 30, each: 0.5 },
    Order { id: 4, name: "Tents", garments: 1, each: 121 },
  ])
}

fn held(project: Project) -> List<Text> { project.orders.map(order => marks(order.held)) }

fn accepted(project: Project) -> List<Bool> {
  project.board.bands().map(band => band.is_accepted())
}

test "a release holds what was planned and accepts that band, which taking back leaves accepted" {
  var project = starting()
  project.release(3)
  expect held(project) == ["", "", "c 30-45", ""] and accepted(project) == [true, false]
  project.take_back(3)
  expect project.orders == starting().orders and accepted(project) == [true, false]
}

test "an order that has no fabric, or has gone, isn't released" {
  var project = starting()
  project.release(4)
  project.release(5)
  expect project == starting()
}

test "a held roll that's alone in its band can't go to a new band, or to another accepted one" {
  var board = banded([[40]])
  board.add(gray("z", 89.5))
  board.move("z", :new_band, 0)
  board.set_accepted(1, true)
  var project = Project(board, orders: [Order { id: 1, name: "Caps", garments: 1, each: 5 }])
  project.release(1)
  for to in [Place.new_band, :band(1)] {
    var moved = copy project.board
    moved.move("a", to, 0)
    expect project.set_board(moved) fails InTheWay { order: Order { name: "Caps", .. } }
  }
}

test "a roll that isn't held leaves a band before one that is, however they're measured again" {
  var project = starting()
  project.release(3)
  project.take_in([gray("a", 70), gray("b", 70), gray("c", 90)], :pile)
  expect sketch(project.board) == "c | d e / a b"
  expect project.take_in([gray("c", 90, length: 49)], :pile) fails InTheWay { .. }
}

test "a save whose holds were spoiled by hand isn't believed" {
  var project = starting()
  project.release(1)
  project.release(3)
  saved = json.encode(project)
  expect json.try_decode<Project>(saved) == project
  caps = `"roll":"c","from":30.00,"to":45.00`
  for (right, wrong) in [
    (caps, `"roll":"c","from":29.99,"to":44.99`),
    (caps, `"roll":"c","from":35.01,"to":50.01`),
    (caps, `"roll":"c","from":30.00,"to":44.99`),
    (caps, `"roll":"z","from":30.00,"to":45.00`),
    (`"roll":"b"`, `"roll":"d"`),
    (`"roll":"b"`, `"roll":"a"`),
    (`"is_accepted":true`, `"is_accepted":false`),
  ] {
    expect json.try_decode<Project>(saved.replace(right, wrong)) is none
  }
}

test "marks between two cut pieces move down by the first, and those beyond by both" {
  var project = Project(banded([[50, 5]]))
  for id, each in [10, 5, 10, 5] {
    project.add_order(Order { id, name: "", garments: 1, each: Meters(each) })
  }

  for id in [8, 10] { project.release(id) }
  project.remove_order(9)
  project.update_order(Order { id: 7, name: "", garments: 1, each: 20 })
  project.mark_cut(7)
  expect project.cut_orders.is_empty()
  project.release(7)
  expect held(project) == ["a 0-10, a 15-25", "a 10-15", "a 25-30"]
  project.mark_cut(7)
  expect held(project) == ["a 0-5", "a 5-10"]
  expect project.board.rolls().map(roll => roll.length) == [30, 5]
}

type Few = Size where it <= 5

type Step =
  | order(meters: Few)
  | resize(Few, meters: Few)
  | drop(Few)
  | put_last(Few)
  | release(Few)
  | take_back(Few)
  | cut(Few)
  | move(Few, to: Few, position: Few)
  | remove(Few)
  | correct(Few, meters: Few, shade: Few)
  | rename(Few, to: Few)
  | paste(Few, meters: Few, shade: Few, Intake)
  | reopen(Few)
  | smooth(Few)
  | regroup(Few)
  | reload

fn name_of(number: Few) -> Text { ["a", "b", "c", "d", "e", "f"][number] }

fn measured(number: Few, meters: Few, shade: Few) -> Roll {
  gray(name_of(number), Reading.units(9000 - 50 * shade), length: Meters(meters + 1))
}

fn id_at(project: Project, at: Few) -> Int {
  project.orders.get(at % max(project.orders.size, 1))?.id else 0
}

fn take_step(edit project: Project, step: Step) {
  var board = copy project.board
  count = board.bands().size
  match step {
    :order(meters) => project.add_order(Order { id: 0, name: "", garments: meters + 1, each: 1 })
    :resize(at, meters) => {
      project.update_order(Order {
        id: id_at(project, at),
        name: "",
        garments: meters + 1,
        each: 1,
      })
    }
    :drop(at) => project.remove_order(id_at(project, at))
    :put_last(at) => {
      place = moves.Place { list: 0, index: 0 }
      project.move_order(Move { id: id_at(project, at), from: place, to: place, before: none })
    }
    :release(at) => project.release(id_at(project, at))
    :take_back(at) => project.take_back(id_at(project, at))
    :cut(at) => project.mark_cut(id_at(project, at))
    :paste(number, meters, shade, intake) =>
      project.take_in([measured(number, meters, shade)], intake)
    :reload => project = json.decode<Project>(json.encode(project))
    :move(number, to, position) => {
      place: Place = if to < count { :band(to) } else if to < 5 { :new_band } else { :pile }
      board.move(name_of(number), place, position) catch _ { return }
      project.set_board(board)
    }
    :remove(number) => {
      board.remove(name_of(number))
      project.set_board(board)
    }
    :correct(number, meters, shade) => if board.find(name_of(number)) is none {
      board.add(measured(number, meters, shade))
      project.set_board(board)
    } else {
      project.correct(name_of(number), measured(number, meters, shade))
    }
    :rename(number, to) => if board.find(name_of(number)) is some(roll)
        and board.find(name_of(to)) is none {
      project.correct(roll.name, Roll { ..roll, name: name_of(to) })
    }
    :regroup(limit) => {
      board.regroup(Tolerance { formula: :cie76, limit: Distance.units(50 + 50 * limit) }) catch _ {
        return
      }

      project.set_board(board)
    }
    :reopen(index) | :smooth(index) => if index < count {
      if step is :smooth(_) { board.smooth(index) } else { board.set_accepted(index, false) }
      project.set_board(board)
    }
  }
}

// The model gives each meter of fabric a number of its own, which stays with it when others are
// cut.
data Cloth { rolls: Map<Text, List<Int>> = Map(), last_number: Int = 0 }

// A roll that has come, or been given another length, is new fabric.
fn Cloth.follow(edit self, board: Board) {
  @rolls.retain((name, numbers) => board.find(name)?.length == Meters(numbers.size))
  for roll in board.rolls() {
    if @rolls.has(roll.name) { continue }
    @rolls[roll.name] = List.filled_by(roll.length.units / 100, i => @last_number + i + 1)
    @last_number += roll.length.units / 100
  }
}

fn Cloth.under(self, pieces: [Piece]) -> List<Int> {
  pieces.flat_map(piece => {
    numbers = @rolls.get(piece.roll) else panic("a piece is of a roll on the board")
    numbers[piece.from.units / 100..piece.to.units / 100]
  })
}

// Each meter that an order holds, with the color and the letter of its roll.
fn Cloth.slip(self, board: Board, order: Order) -> List<Text> {
  order.held.map(piece => {
    letters = board.bands()
      .filter(band => band.rolls.any(roll => roll.name == piece.roll))
      .map(band => band.kept_letter else panic("a held roll's band is accepted"))
    "{@under([piece]).map(n => "{n}").join(" ")} {board.find(piece.roll)?.color.l else 0} {letters[0]}"
  })
}

// This follows README.md's list of what a released order is in the way of. A move that's refused
// for a mismatch never gets as far as the orders, so it doesn't count.
fn is_refused(project: Project, step: Step) -> Bool {
  (board, pieces) = (project.board, project.orders.flat_map(order => order.held))
  held_rolls = board.rolls().filter(roll => pieces.any(piece => piece.roll == roll.name))
  match step {
    :resize(at, _) | :drop(at) =>
      project.orders.any(order => order.id == id_at(project, at) and order.held != [])
    :paste(_, _, _, :replace) => not pieces.is_empty()
    :paste(number, meters, shade, _) | :correct(number, meters, shade) => {
      held_rolls.any(
        roll => roll.name == name_of(number) and roll != measured(number, meters, shade)
      )
    }
    :remove(number) => held_rolls.any(roll => roll.name == name_of(number))
    :reopen(index) =>
      board.bands().get(index) is some(band) and band.rolls.any(roll => held_rolls.has(roll))
    :move(number, to, _) => held_rolls.any(roll => {
      if roll.name != name_of(number) { return false }
      band = board.bands().get(to) else return true
      not band.rolls.has(roll)
        and band.rolls.all(
          other => (other.color.l - roll.color.l).abs().units <= board.tolerance().limit.units
        )
    })
    else => false
  }
}

test "whatever is done, a released order keeps its very meters, and no meter is promised twice" (
  first: [Few; 3],
  steps: List<Step>,
) {
  var project = Project(banded([[4, 3, 5], [6, 2]])), cloth = Cloth {}
  cloth.follow(project.board)
  start = [Step.order(first[0]), :order(first[1]), :order(first[2]), :release(1), :release(2)]
  for step in start + steps {
    before = copy project
    slips = before.orders.map(order => cloth.slip(before.board, order))
    var was_refused = false
    take_step(edit project, step) catch why {
      was_refused = true
      expect project == before
      expect why is InTheWay(InTheWay { order })
        and order.is_released_or_cut()
        and before.orders.has(order)
    }

    expect was_refused == is_refused(before, step)
    if project.cut_orders.size > before.cut_orders.size {
      cut = project.cut_orders[before.cut_orders.size]
      expect before.orders.has(cut) and project.orders.size == before.orders.size - 1
      gone = cloth.under(cut.held)
      for _, edit numbers in cloth.rolls { numbers.retain(number => not gone.has(number)) }
      for name, numbers in cloth.rolls {
        expect (project.board.find(name)?.length else 0) == Meters(numbers.size)
      }
    }

    // A renamed roll is the same fabric.
    if step is :rename(number, to)
        and not cloth.rolls.has(name_of(to))
        and cloth.rolls.swap_remove(name_of(number)) is some(numbers) {
      cloth.rolls[name_of(to)] = numbers
    }

    cloth.follow(project.board)
    for at, was in before.orders {
      is_let_go = step is :take_back(which) | :cut(which) and id_at(before, which) == was.id
      if not was.is_released_or_cut() or is_let_go { continue }
      now = project.orders.first_where(order => order.id == was.id)
      expect now.map(order => cloth.slip(project.board, order)) == slips[at]
    }

    var promised = List<Int>()
    for outcome in plan.plan(project.board, project.orders) {
      meters = cloth.under(outcome.pieces)
      expect meters.size == if outcome.band is none { 0 } else { outcome.order.garments }
      expect not outcome.order.is_released_or_cut() or outcome.pieces == outcome.order.held
      promised.extend(meters)
    }

    expect Set.of(promised).size == promised.size
  }
}
