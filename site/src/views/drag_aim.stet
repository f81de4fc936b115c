// Aims a dragged card at the column that the pointer is in. Sortable sends it to the nearest list
// of cards, and from a heading that may be another column's. So the right list is extended until it
// reaches the pointer. If it went further, a long list would no longer scroll for a card at its
// top.
import browser
import ./card_drag

// In pixels. Each new extension lays out all of a list's cards again, which is slow for hundreds.
const step = 16.0

var pointer: (F64, F64)? = none
var extended: HTMLElement? = none

// The board calls this as it appears, before a drag adds its own listener, so this one hears of
// each move first. A card may be let go before anything is drawn again, so it sets the style at
// once.
pub fn follow_pointer() {
  window.on_pointermove(
    event => if card_drag.board.is_pressed {
      @pointer = (event.client_x, event.client_y)
      reach_pointer()
    },
    capture: true,
  )
}

// The columns also move under a pointer that's still, as the gap opens or the page scrolls.
task keep_aiming {
  restart on card_drag.board.is_pressed

  while card_drag.board.is_pressed {
    reach_pointer()
    _ = await Window.next_frame()
  }

  @pointer = none
  relax()
}

fn reach_pointer() {
  (x, y) = @pointer else return
  list = list_at(x, y)
  if list != @extended { relax() }
  if list is some(found) {
    // These leave out the borders that it's extended by.
    top = found.get_bounding_client_rect().top + F64(found.client_top)
    bottom = top + F64(found.client_height)
    extend(found, in_steps(top - y), in_steps(y - bottom))
    @extended = found
  }
}

fn in_steps(distance: F64) -> F64 { (max(distance, 0.0) / step).ceil() * step }

// The list of the column whose box has this point of the window.
fn list_at(x: F64, y: F64) -> HTMLElement? {
  column = try document.query_selector_all(".shade-board section").first_where(section => {
    box = section.get_bounding_client_rect()
    box.left <= x <= box.right and box.top <= y <= box.bottom
  })

  (try column.query_selector("ul")).as<HTMLElement>()
}

fn relax() {
  if @extended.take() is some(list) { extend(list, 0.0, 0.0) }
}

// The margins take back what the borders add, so that nothing moves.
fn extend(list: HTMLElement, up: F64, down: F64) {
  list.style.set_property("border-width", "{up}px 0 {down}px")
  list.style.set_property("margin-block", "{-up}px {-down}px")
}
