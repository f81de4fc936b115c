// Turns readings into colors for the screen. The differences that matter in cloth are faint on a
// monitor, so a lens can push each color away from the lot's average. No rule depends on this.
import colors { Color }
import ./color { Lab }
import ./formulas { Point }
import ./roll { Roll }

// A lens magnifies as much as it can without taking a color farther than this from the average.
const max_reach = 18.0
const max_power = 4

pub data Lens { center: Point, power: Int }

pub const plain = Lens { center: Point { l: 0.0, a: 0.0, b: 0.0 }, power: 1 }

pub fn magnifying(rolls: [Roll]) -> Lens {
  if rolls.is_empty() { return plain }
  points = rolls.map(roll => roll.color.point())
  count = F64(points.size)
  center = Point {
    l: points.sum(point => point.l) / count,
    a: points.sum(point => point.a) / count,
    b: points.sum(point => point.b) / count,
  }

  var reach = 1.0
  for point in points {
    reach = max(reach, formulas.Formula.cie76.measure(center, point))
  }

  Lens { center, power: (max_reach / reach).to_int_clamped(1, max_power) }
}

pub fn Lens.show(self, lab: Lab) -> Color {
  (point, power) = (lab.point(), F64(@power))
  srgb(Point {
    l: @center.l + power * (point.l - @center.l),
    a: @center.a + power * (point.a - @center.a),
    b: @center.b + power * (point.b - @center.b),
  })
}

// Textile labs measure under daylight D65, which is also sRGB's white.
fn srgb(point: Point) -> Color {
  middle = (point.l + 16.0) / 116.0
  x = 0.95047 * uncompressed(middle + point.a / 500.0)
  y = uncompressed(middle)
  z = 1.08883 * uncompressed(middle - point.b / 200.0)
  colors.rgb(
    channel(3.24045 * x - 1.53714 * y - 0.49853 * z),
    channel(-0.96927 * x + 1.87601 * y + 0.04156 * z),
    channel(0.05564 * x - 0.20403 * y + 1.05723 * z),
  )
}

fn uncompressed(t: F64) -> F64 {
  if t > 6.0 / 29.0 { t.powi(3) } else { (t - 4.0 / 29.0) * 108.0 / 841.0 }
}

fn channel(light: F64) -> u8 {
  u8((colors.linear_to_srgb(light.clamp(0.0, 1.0)) * 255.0).round().to_int_clamped(0, 255))
}
