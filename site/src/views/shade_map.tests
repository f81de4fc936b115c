import test_tabs { css, open_tab, role }
import ../helpers { add_rolls, open_small_lot, show, text_of }

with test_tabs

test "the map puts each roll at its readings, and joins those of a band" {
  tab = open_tab("/")
  add_rolls(tab, "p 10 57 1 -9\nq 10 56.5 1 -9.5\nx 10 51 5 -14")
  show(tab, "Shade map")

  // Across, 520 units run from 58 down to 50. Up, 480 run from 0 to 6, or from -15 to -8.
  expect text_of(tab, "#plot-a .across") == "50 | 51 | 52 | 53 | 54 | 55 | 56 | 57 | 58"
  expect text_of(tab, "#plot-b .up") == "-15 | -14 | -13 | -12 | -11 | -10 | -9 | -8"
  expect tab.attribute(css("#plot-a .thread"), "points") == "65.0,400.0 65.0,400.0 97.5,400.0"
  expect tab.attribute(css("#plot-b .thread"), "points") == "65.0,68.6 65.0,68.6 97.5,102.9"
  expect text_of(tab, "#plot-a :is(.letter, .stray)") == "A | x"

  tab.point_at(css("#plot-a"), 455.0, 80.0)
  tab.pointer_down()
  tab.pointer_up()
  expect tab.is_visible(role(:dialog, "x"))
}

test "each band is marked with its own letter" {
  tab = open_small_lot()
  show(tab, "Shade map")
  expect text_of(tab, "#plot-b :is(.letter, .stray)") == "A | B | x"
}
