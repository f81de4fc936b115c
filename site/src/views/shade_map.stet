// Plots the rolls by their readings, to show why the bands fall as they do.
import ../desk
import ../rules/band { Band }
import ../rules/color { Lab, Reading }
import ../rules/report { meters }
import ../rules/roll { Roll }
import ../rules/scale { Scale }
import ./roll_dialog

// The plot's own size, which has its labels around it.
const width = 520.0
const height = 480.0

// The bands' own colors are too alike to tell them apart by, so the style sheet has this many.
const tints = 5

table Hue | label: Str | low: Str  | high: Str {
  a       | "a*"       | "greener" | "redder"
  b       | "b*"       | "bluer"   | "yellower"
}

fn Hue.of(self, color: Lab) -> Reading {
  if self == :a { color.a } else { color.b }
}

// Lightness runs across, from light to dark as the board does, and one of the hues runs up.
data Axes { hue: Hue, across: Scale, up: Scale }

fn Axes.x(self, lightness: Reading) -> F64 { width * (1.0 - @across.fraction(lightness)) }

fn Axes.y(self, reading: Reading) -> F64 { height * (1.0 - @up.fraction(reading)) }

fn Axes.place(self, roll: Roll) -> (F64, F64) { (@x(roll.color.l), @y(@hue.of(roll.color))) }

pub view ShadeMap() {
  <p class="muted">
    "Each dot is a roll. A line joins a band's rolls in their order, and a red ring marks one that's unmatched. "
    "Rolls that are close in one plot can be far apart in the other."
  </p>
  <div class="plots">
    for hue in Hue.all { <Plot hue={hue}/> }
  </div>
}

view Plot(hue: Hue) {
  live axes = Axes {
    hue,
    across: scale.covering(desk.rolls.map(roll => roll.color.l)),
    up: scale.covering(desk.rolls.map(roll => hue.of(roll.color))),
  }

  <svg
    id="plot-{hue.name}"
    viewBox="-64 -16 {width + 84.0} {height + 68.0}"
    role="img"
    aria-label="The rolls by L* and {hue.label}"
  >
    <Grid axes={@axes}/>
    for index, band in desk.board.bands() key index {
      <g class="tint-{index % tints}"><Thread band={band} axes={@axes}/></g>
    }
    for roll in desk.rolls { <Dot roll={roll} axes={@axes}/> }
    for index, band in desk.board.bands() key index {
      (x, y) = band.rolls.map(roll => @axes.place(roll)).min_by(place => place.1.to_int_clamped())
        else continue
      <text class="letter tint-{index % tints}" x={x} y={y - 19.0}>{desk.letters[index]}</text>
    }
    for roll in desk.board.pile() {
      (x, y) = @axes.place(roll)
      <circle class="ring" cx={x} cy={y} r="14"/>
      <text class="stray" x={x} y={y - 19.0}>{roll.name}</text>
    }
  </svg>
}

view Grid(axes: Axes) {
  <g class="grid">
    for tick in axes.across.ticks() {
      <line x1={axes.x(tick)} x2={axes.x(tick)} y1="0" y2={height}/>
      <text class="across" x={axes.x(tick)} y={height + 18.0}>{axes.across.label(tick)}</text>
    }
    for tick in axes.up.ticks() {
      <line x1="0" x2={width} y1={axes.y(tick)} y2={axes.y(tick)}/>
      <text class="up" x="-8" y={axes.y(tick) + 4.0}>{axes.up.label(tick)}</text>
    }
    <text class="title" x={width / 2.0} y={height + 42.0}>
      "← lighter\u{2003}L*\u{2003}darker →"
    </text>
    <text class="title" transform="rotate(-90)" x={-height / 2.0} y="-46">
      "← {axes.hue.low}\u{2003}{axes.hue.label}\u{2003}{axes.hue.high} →"
    </text>
  </g>
}

view Thread(band: Band, axes: Axes) {
  // The first point is repeated, so that a band of one roll still has a halo.
  live points = (band.rolls[..1] + band.rolls)
    .map(roll => axes.place(roll))
    .map(((x, y)) => "{x.to_fixed(1)},{y.to_fixed(1)}")
    .join(" ")

  <polyline class="halo" points={@points}/>
  <polyline class="thread" points={@points}/>
}

// A click is only a shortcut, since the board and the table open the same dialog by the keyboard.
view Dot(roll: Roll, axes: Axes) {
  live place = axes.place(roll)

  <circle
    class="dot"
    role="presentation"
    cx={@place.0}
    cy={@place.1}
    r="9"
    style.fill="{desk.lens.show(roll.color)}"
    data-tip="{roll.name}, {meters(roll.length)}, {report.whereabouts(desk.board, roll.name)}"
    on.click={roll_dialog.open(roll.name)}
  />
}
