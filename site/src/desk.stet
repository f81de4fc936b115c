// The work on the technician's desk. The views read it, and change it only by the functions here.
import ./rules/columns { Place }
import ./rules/lens
import ./rules/sample

pub var board = sample.board()

pub live rolls = @board.rolls()
pub live lens = lens.magnifying(@rolls)

pub fn move(name: Str, to: Place, position: Size) { @board.move(name, to, position) }
