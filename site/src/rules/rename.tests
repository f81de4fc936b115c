// What renaming a roll does to a project.
import csv
import json
import ./fields { Unreadable }
import ./helpers { Dyeing, banded, dyed, gray, marks, piled, sketch, within_one }
import ./new_names { read_new_name }
import ./paste
import ./plan { Order }
import ./project { InTheWay, Project }
import ./roll { Roll }
import ./sheets
import ./stock { Stock }

// Coats has been cut from a, b and c, which leaves 20 m of c. Caps holds 15 of those.
fn partly_cut() -> Project {
  var project = Project(banded([[40, 30, 50], [60, 25]]), orders: [
    Order { id: 1, name: "Coats", garments: 40, each: 2.5 },
    Order { id: 2, name: "Caps", garments: 30, each: 0.5 },
  ])

  project.release(1)
  project.release(2)
  project.mark_cut(1)
  project
}

fn rename(edit project: Project, name: Str, new_name: Str) {
  roll = copy project.board.find(name) else panic("the roll is on the board")
  project.correct(name, Roll { ..roll, name: new_name })
}

fn read_onto(project: Project, text: Str) -> paste.Pasted { paste.read(text, Stock.of(project)) }

test "what's held of a roll, and what's been cut from it, follow its name" {
  var project = partly_cut()
  rename(edit project, "c", "c2")
  expect sketch(project.board) == "c2 | d e /"
  expect marks(project.orders[0].held) == "c2 0-15"
  expect marks(project.cut_orders[0].held) == "a 0-40, b 0-30, c2 0-30"
  project.mark_cut(2)
  expect project.board.find("c2")?.length == 5
}

test "a roll's cut meters can't be pasted back by any of its names" {
  var project = partly_cut()
  project.take_back(2)
  rename(edit project, "c", "slip")
  rename(edit project, "slip", "c2")
  project = json.decode<Project>(json.encode(project))
  stock = Stock.of(project)
  pasted = read_onto(project, "c 50 90 0 0\nc2 50 90 0 0\nslip 5 90 0 0")
  expect pasted.problems.map(problem => problem.message) == [
    "c has been cut for Coats. c is now called c2.",
    "c2 has been cut for Coats, and has only 20\u{a0}m left.",
    "slip is now called c2.",
  ]

  // Only that roll can have its old name back.
  expect read_new_name("c", "c2", stock) == "c"
  expect read_new_name("C", "d", stock) fails Unreadable { .. }

  // No cut was made under the name in between, so another roll can have it, and be lengthened.
  rename(edit project, "d", read_new_name("slip", "d", stock))
  expect read_onto(project, "slip 70 88 0 0").rolls == [gray("slip", 88, length: 70)]
}

// People have text like this in their browsers, so don't change it to suit the code.
const save_without_earlier_names = """
  \{"board":\{"tolerance":\{"formula":"cie76","limit":1},
  "bands":[\{"rolls":[\{"name":"c2","length":20,"color":\{"l":59.2,"a":0,"b":0}}],
  "is_accepted":true,"letter":0}],
  "pile":[\{"name":"Avg","length":99,"color":\{"l":55,"a":0,"b":0}}]},
  "orders":[\{"id":8,"name":"Caps","garments":30,"each":0.5,
  "held":[\{"roll":"c2","from":0,"to":15,"cut_as":null}]}],
  "cut_orders":[\{"id":7,"name":"Coats","garments":12,"each":2.5,
  "held":[\{"roll":"c2","from":0,"to":30,"cut_as":"c"}]}]}
  """

test "a save from before earlier names opens, and knows the one that a roll was cut under" {
  project = json.decode<Project>(save_without_earlier_names)
  expect sketch(project.board) == "c2 / Avg" and project.board.bands()[0].is_accepted()
  expect (project.orders + project.cut_orders).map(order => marks(order.held))
    == ["c2 0-15", "c2 0-30"]
  expect read_onto(project, "C 50 59.2 0 0").problems.map(problem => problem.message)
    == ["C has been cut for Coats. C is now called c2."]
}

test "a held roll isn't renamed by a correction that's refused" {
  var project = partly_cut()
  for roll in [gray("c2", 90, length: 21), gray("c2", 89.9, length: 20)] {
    expect project.correct("c", roll) fails InTheWay { order: Order { name: "Caps", .. } }
    expect project == partly_cut()
  }
}

type Stage = planned | released | cut
data Wanted { meters: u8, stage: Stage }

fn worked_on(recipes: [Dyeing], wanted: [Wanted]) -> Project {
  var board = piled(dyed(recipes))
  board.regroup(within_one)
  var project = Project(board)
  for order in wanted {
    project.add_order(Order { id: 0, name: "Coats", garments: Int(order.meters) + 1, each: 0.3 })
    id = project.orders[project.orders.size - 1].id
    if order.stage != :planned { project.release(id) }
    if order.stage == :cut { project.mark_cut(id) }
  }

  project
}

fn cells_but_for(sheet: Str, name: Str, new_name: Str) -> List<List<Text>> {
  csv.rows(sheet, ',').map(row => row.map(cell => if cell == name { Text(new_name) } else { cell }))
}

test "after a rename alone, both lists are as they were, but for that name" (
  recipes: List<Dyeing>,
  wanted: List<Wanted>,
) {
  before = worked_on(recipes, wanted)

  // One of these sorts before every other name, and one after.
  for at, roll in before.board.rolls() {
    new_name = if at % 2 == 0 { "A-new" } else { "z-new" }
    var after = copy before
    rename(edit after, roll.name, new_name)
    expect csv.rows(sheets.cuts(after), ',')
      == cells_but_for(sheets.cuts(before), roll.name, new_name)
    expect csv.rows(sheets.bands(after.board), ',')
      == cells_but_for(sheets.bands(before.board), roll.name, new_name)
    expect json.try_decode<Project>(json.encode(after)) == after
  }
}

// There are few names, so that they're often handed on. "Roll 1" is the first that a paste gives.
const spellings: List<Text> = ["a", "b", "c", "A", "Roll 1", "ROLL 2"]

type Pick = Size where it <= 5

type Event =
  | rename(Pick, to: Pick)
  | remove(Pick)
  | paste(Pick)
  | release(tens_of_meters: Pick)
  | cut
  | reload
  | new_board

// The model follows a bolt of cloth, with every name that it has had. The last is its present one.
data Bolt { names: List<Text>, was_cut: Bool = false }

fn Bolt.name(self) -> Str { @names[@names.size - 1] }

fn Bolt.has_had(self, name: Str) -> Bool { @names.any(had => had.equals_no_case_ascii(name)) }

// The line agrees with any roll that has this name now, so only its name can keep it out.
fn line_for(project: Project, name: Str) -> Text {
  "{name},{project.board.find(name)?.length else 20},90,0,0"
}

fn live_through(edit project: Project, edit bolts: List<Bolt>, event: Event) {
  rolls = project.board.rolls()
  match event {
    :rename(at, to) => if not rolls.is_empty() {
      name = rolls[at % rolls.size].name
      new_name = read_new_name(spellings[to], name, Stock.of(project)) catch _ { return }

      rename(edit project, name, new_name)
      for edit bolt in bolts {
        if bolt.name() == name { bolt.names.push(new_name) }
      }
    }
    :remove(at) => if not rolls.is_empty() {
      var board = copy project.board
      board.remove(rolls[at % rolls.size].name)
      project.set_board(board)
    }
    :paste(which) => {
      pasted = read_onto(project, line_for(project, spellings[which])).rolls
      project.take_in(pasted, :regroup)
      for roll in pasted {
        if not rolls.has(roll) { bolts.push(Bolt { names: [roll.name] }) }
      }
    }
    :release(tens) => {
      project.add_order(Order { id: 0, name: "Coats", garments: tens + 1, each: 10 })
      project.release(project.orders[project.orders.size - 1].id)
    }
    :cut => if project.orders.first_where(order => order.is_released_or_cut()) is some(order) {
      for edit bolt in bolts { bolt.was_cut = bolt.was_cut or order.holds(bolt.name()) }
      project.mark_cut(order.id)
    }
    :reload => project = json.decode<Project>(json.encode(project))
    :new_board => {
      project.take_in(rolls, :replace)
      bolts = rolls.map(roll => Bolt { names: [roll.name] })
    }
  }
}

test "a name is kept out of a paste exactly while its fabric is on the board or has been cut" (
  events: List<Event>,
) {
  var project = Project(banded([[20, 20, 20]]))
  var bolts = project.board.rolls().map(roll => Bolt { names: [roll.name] })
  for event in events {
    live_through(edit project, edit bolts, event) catch InTheWay(_) { continue }
    bolts.retain(bolt => bolt.was_cut or project.board.find(bolt.name()) is not none)

    for name in spellings {
      pasted = read_onto(project, line_for(project, name))
      owners = bolts.filter(bolt => bolt.has_had(name))
      if owners.is_empty() or project.board.find(name) is not none {
        expect pasted.problems == [] and pasted.rolls.map(roll => roll.name) == [name]
        continue
      }

      expect pasted.rolls == [] and pasted.problems.size == 1
      for bolt in owners {
        is_renamed = not bolt.name().equals_no_case_ascii(name)
        if is_renamed and project.board.find(bolt.name()) is not none {
          expect pasted.problems[0].message.contains("is now called {bolt.name()}.")
        }
      }
    }

    given = read_onto(project, "7 90 0 0").rolls[0].name
    expect not bolts.any(bolt => bolt.has_had(given))
  }
}
