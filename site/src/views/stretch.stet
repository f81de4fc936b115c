// A held card goes to the nearest list of cards, and from a heading that may be another column's.
// So the list of the column that the pointer is in is stretched until it reaches the pointer. If it
// went further, a long list would no longer scroll for a card that's held at its top.
import browser

// In pixels. Each new stretch lays out all of a list's cards again, which is slow for hundreds.
const step = 16.0

var pointer: (F64, F64)? = none
var stretched: HTMLElement? = none

// A card may be let go before anything is drawn again, so this sets the style itself, at once.
pub fn point_at(x: F64, y: F64) {
  @pointer = (x, y)
  reach_pointer()
}

pub fn forget_pointer() {
  @pointer = none
  relax()
}

pub fn reach_pointer() {
  (x, y) = @pointer else return
  list = list_at(x, y)
  if list != @stretched { relax() }
  if list is some(found) {
    // These leave out the borders that it's stretched by.
    top = found.get_bounding_client_rect().top + F64(found.client_top)
    bottom = top + F64(found.client_height)
    stretch(found, in_steps(top - y), in_steps(y - bottom))
    @stretched = found
  }
}

fn in_steps(distance: F64) -> F64 { (max(distance, 0.0) / step).ceil() * step }

// The list of the column whose box has this point of the window.
fn list_at(x: F64, y: F64) -> HTMLElement? {
  column = try document.query_selector_all(".shade-board section").first_where(section => {
    box = section.get_bounding_client_rect()
    box.left <= x <= box.right and box.top <= y <= box.bottom
  })

  (try column.query_selector("ul")).as<HTMLElement>()
}

fn relax() {
  if @stretched.take() is some(list) { stretch(list, 0.0, 0.0) }
}

// The margins take back what the borders add, so that nothing moves.
fn stretch(list: HTMLElement, up: F64, down: F64) {
  list.style.set_property("border-width", "{up}px 0 {down}px")
  list.style.set_property("margin-block", "{-up}px {-down}px")
}
