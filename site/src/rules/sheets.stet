// The two spreadsheets that go to the warehouse and the cutting room.
import csv
import ./band { Band, letter }
import ./board { Board }
import ./plan { Outcome }
import ./report
import ./roll { Roll }

// The page can read this one back in, as rolls.
pub fn bands(board: Board) -> Text {
  var sheet = csv.Writer.for_people(',')
  sheet.write_row(["Band", "Position", "Roll", "Length (m)", "L*", "a*", "b*"])
  for index, band in board.bands() {
    for at, roll in band.rolls { sheet.write_row(roll_row(letter(index), "{at + 1}", roll)) }
  }

  for roll in board.pile() { sheet.write_row(roll_row("Unmatched", "", roll)) }
  sheet.take_text()
}

fn roll_row(band: Str, position: Str, roll: Roll) -> List<Text> {
  [band, position, roll.name, "{roll.length}", "{roll.color.l}", "{roll.color.a}", "{roll.color.b}"]
}

pub fn cuts(bands: [Band], outcomes: [Outcome]) -> Text {
  var sheet = csv.Writer.for_people(',')
  sheet.write_row(["Order", "Band", "Roll", "From (m)", "To (m)", "Note"])
  for outcome in outcomes {
    stretch = outcome.stretch else {
      sheet.write_row([outcome.order.name, "", "", "", "", report.verdict(bands, outcome)])
      continue
    }

    for cut in outcome.cuts {
      roll = bands[stretch.band].rolls[cut.position]
      sheet.write_row([
        outcome.order.name,
        letter(stretch.band),
        roll.name,
        "{cut.from}",
        "{cut.to}",
        "",
      ])
    }
  }

  sheet.take_text()
}
