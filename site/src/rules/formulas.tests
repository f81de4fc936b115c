fn gives(formula: Formula, from: (F64, F64, F64), to: (F64, F64, F64), expected: F64) -> Bool {
  standard = Point { l: from.0, a: from.1, b: from.2 }
  sample = Point { l: to.0, a: to.1, b: to.2 }
  (formula.measure(standard, sample) - expected).abs() < 0.0001
}

test "CIEDE2000 gives the answers in Sharma, Wu and Dalal's test data" {
  expect gives(:ciede2000, (50.0, 2.6772, -79.7751), (50.0, 0.0, -82.7485), 2.0425)
  expect gives(:ciede2000, (50.0, 3.1571, -77.2803), (50.0, 0.0, -82.7485), 2.8615)
  expect gives(:ciede2000, (50.0, 2.8361, -74.02), (50.0, 0.0, -82.7485), 3.4412)
  expect gives(:ciede2000, (50.0, -1.3802, -84.2814), (50.0, 0.0, -82.7485), 1.0)
  expect gives(:ciede2000, (50.0, -1.1848, -84.8006), (50.0, 0.0, -82.7485), 1.0)
  expect gives(:ciede2000, (50.0, -0.9009, -85.5211), (50.0, 0.0, -82.7485), 1.0)
  expect gives(:ciede2000, (50.0, 0.0, 0.0), (50.0, -1.0, 2.0), 2.3669)
  expect gives(:ciede2000, (50.0, -1.0, 2.0), (50.0, 0.0, 0.0), 2.3669)
  expect gives(:ciede2000, (50.0, 2.49, -0.001), (50.0, -2.49, 0.0009), 7.1792)
  expect gives(:ciede2000, (50.0, 2.49, -0.001), (50.0, -2.49, 0.0011), 7.2195)
  expect gives(:ciede2000, (50.0, 2.49, -0.001), (50.0, -2.49, 0.0012), 7.2195)
  expect gives(:ciede2000, (50.0, -0.001, 2.49), (50.0, 0.0009, -2.49), 4.8045)
  expect gives(:ciede2000, (50.0, -0.001, 2.49), (50.0, 0.0011, -2.49), 4.7461)
  expect gives(:ciede2000, (50.0, 2.5, 0.0), (50.0, 0.0, -2.5), 4.3065)
  expect gives(:ciede2000, (50.0, 2.5, 0.0), (73.0, 25.0, -18.0), 27.1492)
  expect gives(:ciede2000, (50.0, 2.5, 0.0), (61.0, -5.0, 29.0), 22.8977)
  expect gives(:ciede2000, (50.0, 2.5, 0.0), (56.0, -27.0, -3.0), 31.903)
  expect gives(:ciede2000, (50.0, 2.5, 0.0), (58.0, 24.0, 15.0), 19.4535)
  expect gives(:ciede2000, (50.0, 2.5, 0.0), (50.0, 3.1736, 0.5854), 1.0)
  expect gives(:ciede2000, (50.0, 2.5, 0.0), (50.0, 3.2972, 0.0), 1.0)
  expect gives(:ciede2000, (50.0, 2.5, 0.0), (50.0, 1.8634, 0.5757), 1.0)
  expect gives(:ciede2000, (50.0, 2.5, 0.0), (50.0, 3.2592, 0.335), 1.0)
  expect gives(:ciede2000, (60.2574, -34.0099, 36.2677), (60.4626, -34.1751, 39.4387), 1.2644)
  expect gives(:ciede2000, (63.0109, -31.0961, -5.8663), (62.8187, -29.7946, -4.0864), 1.263)
  expect gives(:ciede2000, (61.2901, 3.7196, -5.3901), (61.4292, 2.248, -4.962), 1.8731)
  expect gives(:ciede2000, (35.0831, -44.1164, 3.7933), (35.0232, -40.0716, 1.5901), 1.8645)
  expect gives(:ciede2000, (22.7233, 20.0904, -46.694), (23.0331, 14.973, -42.5619), 2.0373)
  expect gives(:ciede2000, (36.4612, 47.858, 18.3852), (36.2715, 50.5065, 21.2231), 1.4146)
  expect gives(:ciede2000, (90.8027, -2.0831, 1.441), (91.1528, -1.6435, 0.0447), 1.4441)
  expect gives(:ciede2000, (90.9257, -0.5406, -0.9208), (88.6381, -0.8985, -0.7239), 1.5381)
  expect gives(:ciede2000, (6.7747, -0.2908, -2.4247), (5.8714, -0.0985, -2.2286), 0.6377)
  expect gives(:ciede2000, (2.0776, 0.0795, -1.135), (0.9033, -0.0636, -0.5514), 0.9082)
}

// These answers come from a separate program. They take each branch for lightness and hue.
test "CMC 2:1 gives the answers that were worked out for a near black, a blue and a red" {
  expect gives(:cmc, (0.9, 16.3, -2.22), (0.7, 14.2, -1.8), 1.4426)
  expect gives(:cmc, (42.0, -3.0, -24.0), (43.0, -2.2, -25.0), 1.0678)
  expect gives(:cmc, (55.0, 40.0, 30.0), (54.0, 38.0, 32.0), 2.3059)
}

// These come from a separate program too, and each pair stands on the two sides of a limit.
test "CMC 2:1 changes its weights at L* 16, and at the hues 164 and 345" {
  expect gives(:cmc, (15.99, 0.0, 0.0), (5.99, 0.0, 0.0), 9.7847)
  expect gives(:cmc, (16.0, 0.0, 0.0), (6.0, 0.0, 0.0), 9.7804)

  expect gives(:cmc, (50.0, -48.06, 13.79), (50.0, -45.0, 24.0), 5.6163)
  expect gives(:cmc, (50.0, -48.07, 13.78), (50.0, -45.0, 24.0), 5.6351)

  expect gives(:cmc, (50.0, 48.29, -12.94), (50.0, 45.0, -23.0), 5.5855)
  expect gives(:cmc, (50.0, 48.3, -12.94), (50.0, 45.0, -23.0), 5.6044)
}

// A color as the standard describes it, by lightness, chroma and hue.
data Polar { l: F64, c: F64, h: F64 }

fn Polar.point(self) -> Point {
  Point { l: @l, a: @c * @h.to_radians().cos(), b: @c * @h.to_radians().sin() }
}

// CMC 2:1 in the standard's own symbols. It shares nothing with the code that it checks: it's
// given the hues, and takes the hue difference from their angle.
fn plain_cmc(standard: Polar, sample: Polar) -> F64 {
  Polar { l, c, h } = standard
  dh = 2.0 * (c * sample.c).sqrt() * ((sample.h - h) / 2.0).to_radians().sin()
  f = (c * c * c * c / (c * c * c * c + 1900.0)).sqrt()
  t = if h < 164.0 or h > 345.0 {
    0.36 + (0.4 * (h + 35.0).to_radians().cos()).abs()
  } else {
    0.56 + (0.2 * (h + 168.0).to_radians().cos()).abs()
  }

  sl = if l >= 16.0 { 0.040975 * l / (1.0 + 0.01765 * l) } else { 0.511 }
  sc = 0.638 + 0.0638 * c / (1.0 + 0.0131 * c)
  sh = sc * (f * t + 1.0 - f)
  (((sample.l - l) / (2.0 * sl)).powi(2) + ((sample.c - c) / sc).powi(2) + (dh / sh).powi(2)).sqrt()
}

test "CMC 2:1 agrees with the standard at every lightness, and all the way around the hues" {
  for l in 0..=100 {
    for degree in 0..360 {
      for c in [0.5, 6.0, 25.0, 140.0] {
        standard = Polar { l: F64(l), c, h: F64(degree) + 0.5 }
        sample = Polar { l: standard.l + 0.75, c: c + 0.5, h: standard.h - 3.0 }
        found = Formula.cmc.measure(standard.point(), sample.point())
        expect (found - plain_cmc(standard, sample)).abs() < 1e-9
      }
    }
  }
}
