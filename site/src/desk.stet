// The work on the technician's desk. The views read it, and change it only by the functions here.
import ./rules/band { letter }
import ./rules/color { Limit }
import ./rules/columns { Place }
import ./rules/lens
import ./rules/roll { Pair }
import ./rules/sample

pub data Refusal { title: Text, pair: Pair, limit: Limit }

pub var board = sample.board()

// Why the last change wasn't made. It stays until it's closed, or another change is tried.
pub var refusal: Refusal? = none

pub live rolls = @board.rolls()
pub live lens = lens.magnifying(@rolls)

pub fn dismiss_refusal() { @refusal = none }

pub fn move(name: Str, to: Place, position: Size) {
  @refusal = none
  @board.move(name, to, position) catch why {
    if why is :mismatch(pair) and to is :band(index) {
      title = "{name} can't join band {letter(index)}"
      @refusal = Refusal { title, pair, limit: @board.tolerance().limit }
    }
  }
}
