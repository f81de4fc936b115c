import ./helpers { gray }

test "well-known colors are shown as themselves" {
  expect "{plain.show(Lab { l: 100, a: 0, b: 0 })}" == "#ffffff"
  expect "{plain.show(Lab { l: 53.24, a: 80.09, b: 67.2 })}" == "#ff0000"
  expect "{plain.show(Lab { l: 52.47, a: -4.07, b: -32.2 })}" == "#4682b4"
}

test "a close lot is magnified about its average, and a mixed lot isn't" {
  expect magnifying([gray("a", 49), gray("b", 51)]).show(gray("b", 51).color)
    == plain.show(gray("", 54).color)
  expect magnifying([gray("a", 20), gray("b", 80)]).power == 1
}
