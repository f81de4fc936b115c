// Dragging a card from one of the board's lists to another.
import extra/sortable
import ../desk
import ../rules/columns { Place }
import ../rules/report { Card }

// The bands come first, then an empty list that stands for a new band, and then the pile.
live lists = report.band_cards(desk.board) + [List<Card>(), report.pile_cards(desk.board)]
pub live new_band_list = desk.board.bands().size
pub live pile_list = @new_band_list + 1

pub live board =
  sortable.board(@lists, card => card.roll.name, card => card.roll.name, on.move: drop(value))

// The roll whose card is in the air.
pub live dragged = desk.board.find(@board.planned?.id else "")

fn drop(move: sortable.Move<Text>) {
  list = move.to.list
  place: Place = if list < @new_band_list {
    :band(list)
  } else if list == @new_band_list {
    :new_band
  } else {
    :pile
  }

  desk.move(move.id, place, move.to.index)
}
