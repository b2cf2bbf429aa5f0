// The chart of each lettered pin's gap, with its widest in words, and the guide to reading that.
import ./film { most_shots, shots_per_second }
import ./gaps { Gap, Trace, first_delay }
import ./heat { degree }
import ./play
import ./things { depths, millimeters }

// These are the edges of the plot, inside the labels.
const left = 46.0
const right = 274.0
const top = 10.0
const bottom = 116.0

// A gap that's widest before the first of these delays means the first depth, and so on.
const guide_delays: List<Int> = [25, 50, 80]

// The time axis has the guide's delays, and two more to read the rest by.
const marked_delays = guide_delays + [150, 300]
const steps = [degree / 2, degree, 2 * degree, 5 * degree, 10 * degree, 20 * degree]

// The gaps that the chart has room for. It runs from `low` steps to `high` steps.
data Axis { step: Int, low: Int, high: Int }

fn Axis.fitting(traces: [Trace]) -> Axis {
  warmths = traces.flat_map(trace => trace.gaps.map(gap => gap.warmth)) + [-degree / 2, degree / 2]
  (coolest, warmest) = (warmths.min() else 0, warmths.max() else 0)
  step = steps.first_where(step => step * 4 >= warmest - coolest) else (30 * degree)
  Axis { step, low: coolest.floor_div(step), high: warmest.ceil_div(step) }
}

fn Axis.y_of(self, warmth: Int) -> Text {
  part = F64(warmth - @low * @step) / F64((@high - @low) * @step)
  (bottom - (bottom - top) * part).to_fixed(1)
}

// Time is logarithmic, since the guide's times all come early in a film.
fn x_of(delay: Int) -> Text {
  part = (F64(delay) / F64(first_delay)).ln() / (F64(most_shots) / F64(first_delay)).ln()
  (left + (right - left) * part).to_fixed(1)
}

fn curve(gaps: [Gap], axis: Axis) -> Text {
  gaps.map(gap => "{x_of(gap.delay)},{axis.y_of(gap.warmth)}").join(" ")
}

fn signed_degrees(warmth: Int) -> Text {
  sign = if warmth > 0 { "+" } else if warmth < 0 { "−" } else { "" }
  "{sign}{F64(warmth.abs()) / F64(degree)} °C"
}

fn seconds(delay: Int) -> Text { "{F64(delay) / F64(shots_per_second)} s" }

fn guide() -> Text {
  var words = "After one Even sweep on a cold wall, widest "
  for index, delay in guide_delays {
    means = if index == 0 { " means" } else { "" }
    words.add("before {seconds(delay)}{means} {millimeters(depths[index])}, ")
  }

  "{words}and later {millimeters(depths[guide_delays.size])}."
}

pub view GapChart() {
  live traces = play.game?.traces() else []

  <figure aria-label="Gaps from the plaster pin">
    <Plot traces={@traces}/>
    for trace in @traces key trace.letter {
      <p class="gap">
        <b style.background-color={trace.letter.color}>{trace.letter.label}</b>
        <span>{trace.finding.words()}</span>
      </p>
    }
    <figcaption>"{guide()} Press Cool the wall before you sweep a warm one."</figcaption>
  </figure>
}

view Plot(traces: List<Trace>) {
  live axis = Axis.fitting(traces)

  <svg viewBox="0 0 280 148" role="img" aria-label="Each pin's gap in °C, by the second">
    for line in @axis.low..=@axis.high {
      y = @axis.y_of(line * @axis.step)
      <line class.zero={line == 0} x1={left} x2={right} y1={y} y2={y}/>
      <text class="degrees" x={left - 5.0} y={y}>{signed_degrees(line * @axis.step)}</text>
    }
    for delay in marked_delays {
      x = x_of(delay)
      <line x1={x} x2={x} y1={top} y2={bottom + 3.0}/>
      <text class="seconds" x={x} y={bottom + 11.0}>{seconds(delay)}</text>
    }
    <text x={(left + right) / 2.0} y={bottom + 25.0}>"Time since each pin was warmest"</text>
    for trace in traces key trace.letter {
      <g class="pin-{trace.letter.name}" stroke={trace.letter.color}>
        <polyline points={curve(trace.gaps, @axis)}/>
        if trace.finding is :widest(gap, _) {
          <circle cx={x_of(gap.delay)} cy={@axis.y_of(gap.warmth)} r="3.5"/>
        }
      </g>
    }
  </svg>
}
