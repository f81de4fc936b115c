// The fields of an order, for adding one or changing one.
import ../desk
import ../rules/meters_each
import ../rules/plan { Garments, Order }

// A new order has no `initial`, and is given its id when it's added.
pub view OrderForm(initial: Order?, children: view(), on.saved) {
  var name = initial?.name else ""
  var garments: Garments? = initial?.garments
  var typed_each = initial?.each.text() else ""
  var problem = ""

  fn submit() {
    if @name.is_blank() {
      @problem = "Give the order a name."
    } else if @garments is some(garments) and not @typed_each.is_blank() {
      each = meters_each.read(@typed_each) catch why {
        @problem = why.message
        return
      }

      order = Order { id: initial?.id else 0, name: @name.trim(), garments, each }
      is_saved = if initial is none { desk.add_order(order) } else { desk.update_order(order) }
      if not is_saved { return }
      (@name, @garments, @typed_each, @problem) = ("", none, "", "")
      on.saved()
    } else {
      @problem = "Say how many garments there are, and how many meters each takes."
    }
  }

  <form on.submit={submit()}>
    <label class="whole">"Order name" <input autocomplete="off" value={edit @name}/></label>
    <label>"Garments" <input inputmode="numeric" value={edit @garments}/></label>
    <label>"Meters each" <input inputmode="decimal" value={edit @typed_each}/></label>
    <div class="buttons">children()</div>
    if @problem != "" { <p class="whole danger" role="alert">{@problem}</p> }
  </form>
}
