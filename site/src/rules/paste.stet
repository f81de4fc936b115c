// Reads rolls from the text that a technician pastes. A line that's in doubt is reported, and never
// guessed at. So is one that may count the same fabric twice.
import ./fields { without_capitals }
import ./lines { Problem }
import ./name_history { NameHistory }
import ./new_names { name_the_nameless }
import ./roll { Roll, is_named }
import ./stock { Stock }
import ./tally { Tally }

pub data Pasted { rolls: List<Roll> = [], problems: List<Problem> = [] }

// Proposing bands compares every two rolls, and takes a few seconds for this many.
const max_rolls = 1000

// `stock` is what these rolls will join. A roll that has no name is given one that's free.
pub fn read(text: Str, stock: Stock) -> Pasted {
  // No roll is added under an earlier name, in any capitals.
  claim every roll in result.rolls {
    is_named(stock.rolls, roll.name) or every earlier in stock.earlier_names {
      without_capitals(earlier.name) != without_capitals(roll.name)
    }
  }

  found = lines.find(text) catch problem { return Pasted { problems: [problem] } }
  history = NameHistory(stock.cut_orders, stock.earlier_names)
  var tally = Tally(stock, history, found)
  var pasted = Pasted {}, room = max_rolls - stock.rolls.size
  for line in found {
    roll = tally.count(line) catch e {
      pasted.problems.push(Problem { line: line.number, message: e.message })
      continue
    }

    if not tally.is_on_board(roll.name) { room -= 1 }
    if room < 0 {
      message = "A board holds {max_rolls.with_commas()} rolls, so reading stopped here."
      pasted.problems.push(Problem { line: line.number, message })
      break
    }

    pasted.rolls.push(roll)
  }

  name_the_nameless(edit pasted.rolls, stock.rolls, history)
  pasted
}
