fn gives(formula: Formula, from: (F64, F64, F64), to: (F64, F64, F64), expected: F64) -> Bool {
  standard = Point { l: from.0, a: from.1, b: from.2 }
  sample = Point { l: to.0, a: to.1, b: to.2 }
  (formula.measure(standard, sample) - expected).abs() < 0.0001
}

test "CIEDE2000 gives the answers in Sharma, Wu and Dalal's test data" {
  expect gives(:ciede2000, (50.0, 2.6772, -79.7751), (50.0, 0.0, -82.7485), 2.0425)
  expect gives(:ciede2000, (50.0, 0.0, 0.0), (50.0, -1.0, 2.0), 2.3669)
  expect gives(:ciede2000, (50.0, 2.49, -0.001), (50.0, -2.49, 0.0009), 7.1792)
  expect gives(:ciede2000, (50.0, 2.49, -0.001), (50.0, -2.49, 0.0011), 7.2195)
  expect gives(:ciede2000, (50.0, 2.5, 0.0), (50.0, 0.0, -2.5), 4.3065)
  expect gives(:ciede2000, (50.0, 2.5, 0.0), (73.0, 25.0, -18.0), 27.1492)
  expect gives(:ciede2000, (50.0, 2.5, 0.0), (56.0, -27.0, -3.0), 31.903)
  expect gives(:ciede2000, (60.2574, -34.0099, 36.2677), (60.4626, -34.1751, 39.4387), 1.2644)
  expect gives(:ciede2000, (22.7233, 20.0904, -46.694), (23.0331, 14.973, -42.5619), 2.0373)
}

// These answers come from a separate program. They take each branch for lightness and hue.
test "CMC 2:1 gives the answers that were worked out for a near black, a blue and a red" {
  expect gives(:cmc, (0.9, 16.3, -2.22), (0.7, 14.2, -1.8), 1.4426)
  expect gives(:cmc, (42.0, -3.0, -24.0), (43.0, -2.2, -25.0), 1.0678)
  expect gives(:cmc, (55.0, 40.0, 30.0), (54.0, 38.0, 32.0), 2.3059)
}
