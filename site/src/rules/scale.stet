// An axis for the shade map, which starts and ends on round numbers.
import ./color { Reading }

pub data Scale { low: Reading, high: Reading, step: Reading }

const steps: List<Reading> = [0.1, 0.2, 0.5, 1, 2, 5, 10, 20, 50]
const max_steps = 6

// The scale has at least a third of a step to spare at each end, so no dot sits on the frame.
pub fn covering(readings: [Reading]) -> Scale {
  (least, most) = (readings.min() else 0, readings.max() else 0)
  step = steps.first_where(step => most - least <= step * max_steps) else 100
  margin = step.units / 3
  Scale {
    low: step * (least.units - margin).floor_div(step.units),
    high: step * (most.units + margin).ceil_div(step.units),
    step,
  }
}

pub fn Scale.ticks(self) -> List<Reading> {
  List.filled_by((@high - @low).units / @step.units + 1, i => @low + @step * i)
}

// How far along the scale a reading is, from 0 to 1.
pub fn Scale.fraction(self, reading: Reading) -> F64 { F64(reading - @low) / F64(@high - @low) }

pub fn Scale.label(self, tick: Reading) -> Text {
  F64(tick).to_fixed(if @step < 1 { 1 } else { 0 })
}

expect covering([-4.9, -2.8]).ticks() == [-5.5, -5, -4.5, -4, -3.5, -3, -2.5]

test "every reading falls inside its scale" (readings: List<color.Axis>) {
  scale = covering(readings.map(reading => Reading.units(reading.units)))
  expect scale.ticks().size <= 10
  expect readings.all(reading => 0.0 < scale.fraction(reading) < 1.0)
}
