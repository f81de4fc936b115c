// The names that a paste gives, and those that a person may.
import ./helpers { gray, names, order_on, stock_of }
import ./paste { read }
import ./stock { no_stock }

test "rolls with no names are numbered, past the names that are taken" {
  expect names(read("50 40 1 2\n60 41 1 2", stock_of([gray("Roll 1", 50)])).rolls)
    == "Roll 2 Roll 3"
  expect names(read(",50,40,1,2", stock_of([gray("ROLL 1", 50)])).rolls) == "Roll 2"
}

test "a nameless roll isn't given the name of one that's been cut" {
  stock = Stock { ..no_stock, cut_orders: [order_on(["Roll 1", "ROLL 3"])] }
  pasted = read("50 40 1 2\n60 41 1 2", stock)
  expect names(pasted.rolls) == "Roll 2 Roll 4"
}

// Gives the name that's read, or why there's none. Coats was cut from c, and from all of gone.
fn new_name(current: Str, typed: Str) -> Text {
  board = ["b", "c", "R-1", "r-1", "Sum", "'007"].map(name => gray(name, 50))
  stock = Stock { ..stock_of(board), cut_orders: [order_on(["gone", "c"])] }
  read_new_name(typed, current, stock) catch e { e.message }
}

test "a new name is read as in a paste" {
  for (typed, name) in [
    ("\u{a0} B 2\t", "B 2"),
    ("B", "B"),
    ("' 08", "08"),
    ("Total-7", "Total-7"),
  ] {
    expect new_name("b", typed) == name
  }
}

test "a new name can't be blank, a total, or one that a paste would divide" {
  for typed in ["", " \u{a0}\t"] { expect new_name("b", typed) == "The name is missing." }
  for typed in ["Total", "sum:", "MEAN"] {
    expect new_name("b", typed)
      == "A paste would take “{typed}” for a total, so it can't be a name."
  }

  expect new_name("b", "R-204\t30") == "A name can't have a tab in it."
}

test "a new name can't be another roll's in any capitals, even if that roll has all been cut" {
  for typed in ["c", " C"] {
    expect new_name("b", typed) == "Another roll is already called c."
  }

  expect new_name("R-1", "r-1") == "Another roll is already called r-1."
  expect new_name("c", "Gone") == "Another roll called Gone has been cut for Coats."
  expect new_name("c", "C") == "C"
}

test "a roll can keep a name that it couldn't be given" {
  for name in ["Sum", "R-1", "r-1", "'007"] { expect new_name(name, name) == name }
  expect new_name("Sum", " Sum ") == "Sum" and new_name("Sum", "SUM").starts_with("A paste would")
}
