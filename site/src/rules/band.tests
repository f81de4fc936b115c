import csv
import json
import ./board { Board }
import ./color { Distance, Tolerance }
import ./columns { Place }
import ./helpers { gray, piled, within_one }
import ./project { Intake, Project }
import ./sheets

type Few = Size where it <= 7
type Shade = Size where it <= 15

type Step =
  | accept(Few)
  | reopen(Few)
  | smooth(Few)
  | move(Few, to: Few)
  | remove(Few)
  | correct(Few, Shade)
  | paste([(Few, Shade); 2], Intake)
  | regroup(Few)
  | reload

fn shaded(number: Size, shade: Size) -> Roll { gray("r{number}", Reading.units(5000 + 50 * shade)) }

// The letter that the list of bands gives each roll that's in one.
fn listed_letters(board: Board) -> Map<Text, Text> {
  rows = csv.rows(sheets.bands(board), ',')[1..].filter(row => row[0] != "Unmatched")
  Map.of(rows, row => (row[2], row[0]))
}

// `marks` has the letters that a person has written on the rolls of accepted bands.
fn take_step(edit project: Project, edit marks: Map<Text, Text>, step: Step) {
  var board = copy project.board
  bands = project.board.bands()
  match step {
    :accept(index) | :reopen(index) => {
      band = bands.get(index) else return
      shown = listed_letters(project.board)
      for roll in band.rolls { marks[roll.name] = shown.get(roll.name) else "" }
      board.set_accepted(index, step is :accept(_))
    }
    :smooth(index) => if index < bands.size { board.smooth(index) }
    :move(number, to) => {
      place: Place = if to < bands.size { :band(to) } else if to < 7 { :new_band } else { :pile }
      board.move("r{number}", place, 0) catch _ { return }
      if to < bands.size {
        marks["r{number}"] = copy (marks.get(bands[to].rolls[0].name) else "")
      }
    }
    :remove(number) => board.remove("r{number}")
    :correct(number, shade) => board.add(shaded(number, shade))
    :paste(lines, intake) =>
      return project.take_in(lines.map(line => shaded(line.0, line.1)), intake)
    :regroup(limit) => {
      tolerance = Tolerance { ..within_one, limit: Distance.units(50 + 25 * limit) }
      board.regroup(tolerance) catch _ { return }
    }
    :reload => board = json.decode<Project>(json.encode(project)).board
  }

  project.set_board(board)
}

test "whatever is done, accepted bands keep their letters and the rest take the first free" (
  steps: List<Step>,
) {
  var project = Project(piled([])), marks = Map<Text, Text>()
  project.take_in(List.filled_by(6, i => shaded(i, [2, 3, 7, 8, 12, 13][i])), :regroup)
  for step in [Step.accept(1)] + steps {
    take_step(edit project, edit marks, step)
    accepted = project.board.bands().filter(band => band.is_accepted()).flat_map(band => band.rolls)
    marks.retain((name, _) => accepted.any(roll => roll.name == name))

    listed = listed_letters(project.board)
    var free = "A B C D E F G H".words().filter(letter => not marks.values().has(letter))
    for band in project.board.bands() {
      next = if band.is_accepted() { "" } else { free.remove(0) }
      for roll in band.rolls {
        expect listed.get(roll.name) == (marks.get(roll.name) else next)
      }
    }
  }
}
