// The three published formulas for the distance between two colors. Angles are in degrees.

pub table Formula | label: Str  | summary: Str {
  cmc             | "CMC 2:1"   | "The textile standard. It forgives lightness more than hue."
  ciede2000       | "CIEDE2000" | "The CIE's latest formula, with all its weights at 1."
  cie76           | "CIE76"     | "The straight-line distance between the readings."
}

pub data Point { l: F64, a: F64, b: F64 }

pub fn Formula.measure(self, standard: Point, sample: Point) -> F64 {
  match self {
    :cmc => cmc(standard, sample)
    :ciede2000 => ciede2000(standard, sample)
    :cie76 => length(standard.l - sample.l, standard.a - sample.a, standard.b - sample.b)
  }
}

fn square(x: F64) -> F64 { x * x }

fn length(x: F64, y: F64, z: F64) -> F64 { (square(x) + square(y) + square(z)).sqrt() }

fn cosine(degrees: F64) -> F64 { degrees.to_radians().cos() }

fn sine(degrees: F64) -> F64 { degrees.to_radians().sin() }

fn Point.chroma(self) -> F64 { length(0.0, @a, @b) }

fn Point.hue(self) -> F64 { @b.atan2(@a).to_degrees().floor_mod(360.0) }

// CMC (l:c) of ISO 105-J03, with l = 2 and c = 1.
fn cmc(standard: Point, sample: Point) -> F64 {
  (chroma, hue) = (standard.chroma(), standard.hue())
  chroma_change = chroma - sample.chroma()
  sideways = square(standard.a - sample.a) + square(standard.b - sample.b)
  hue_change = max(sideways - square(chroma_change), 0.0).sqrt()

  lightness_scale = if standard.l < 16.0 {
    0.511
  } else {
    0.040975 * standard.l / (1.0 + 0.01765 * standard.l)
  }

  chroma_scale = 0.0638 * chroma / (1.0 + 0.0131 * chroma) + 0.638
  hue_weight = if 164.0 <= hue <= 345.0 {
    0.56 + (0.2 * cosine(hue + 168.0)).abs()
  } else {
    0.36 + (0.4 * cosine(hue + 35.0)).abs()
  }

  vividness = (chroma.powi(4) / (chroma.powi(4) + 1900.0)).sqrt()
  hue_scale = chroma_scale * (vividness * hue_weight + 1.0 - vividness)

  length(
    (standard.l - sample.l) / (2.0 * lightness_scale),
    chroma_change / chroma_scale,
    hue_change / hue_scale,
  )
}

// CIEDE2000, as Sharma, Wu and Dalal set it out in 2005.
fn ciede2000(standard: Point, sample: Point) -> F64 {
  stretch = 1.5 - 0.5 * saturation((standard.chroma() + sample.chroma()) / 2.0)
  first = Point { ..standard, a: standard.a * stretch }
  second = Point { ..sample, a: sample.a * stretch }

  chroma = (first.chroma() + second.chroma()) / 2.0
  turn = shortest_turn(first.hue(), second.hue())
  hue = (first.hue() + turn / 2.0).floor_mod(360.0)
  from_mid_gray = square((first.l + second.l) / 2.0 - 50.0)

  lightness_part =
    (second.l - first.l) / (1.0 + 0.015 * from_mid_gray / (20.0 + from_mid_gray).sqrt())
  chroma_part = (second.chroma() - first.chroma()) / (1.0 + 0.045 * chroma)
  hue_change = 2.0 * (first.chroma() * second.chroma()).sqrt() * sine(turn / 2.0)
  hue_part = hue_change / (1.0 + 0.015 * chroma * hue_sensitivity(hue))

  // Among blues, the eye confuses a change of hue with a change of chroma.
  rotation = -2.0 * saturation(chroma) * sine(60.0 * (-square((hue - 275.0) / 25.0)).exp())
  (square(length(lightness_part, chroma_part, hue_part)) + rotation * chroma_part * hue_part).sqrt()
}

// This is 0 for a gray, and nears 1 for a vivid color.
fn saturation(chroma: F64) -> F64 { (chroma.powi(7) / (chroma.powi(7) + 25.0.powi(7))).sqrt() }

fn shortest_turn(from: F64, to: F64) -> F64 {
  turn = to - from
  if turn > 180.0 { turn - 360.0 } else if turn < -180.0 { turn + 360.0 } else { turn }
}

fn hue_sensitivity(hue: F64) -> F64 {
  1.0
    - 0.17 * cosine(hue - 30.0)
    + 0.24 * cosine(2.0 * hue)
    + 0.32 * cosine(3.0 * hue + 6.0)
    - 0.2 * cosine(4.0 * hue - 63.0)
}
