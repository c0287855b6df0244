// A fair test's two pictures: the bands that each side buried, and how deep its animals swam.
import ../fair_test/plan { Side }
import ../fair_test/report { Report }
import ../fair_test/trial { Reading }
import ../picture/strata { color_of_night }
import ../record { describe }
import ../rules/ocean { night_end, nightfall }
import ../rules/units { day, hour }

// In pixels.
const tallest_pile = 120.0

// Each band has one color and thickness right across, as its chip in the seabed's record does.
pub view Piles(report: Report) {
  most = max(report.a.carbon(), report.b.carbon())

  <figure class="piles">
    <figcaption>"The bands, with the newest on top"</figcaption>
    for side in Side.all {
      outcome = report.outcome(side)
      <div class="pile-{side.name}">
        for night in outcome.nights.reversed() key night.band.number {
          band = night.band
          if band.carbon == 0 { continue }
          color = color_of_night(F32(band.light)).to_srgb() * 255
          <div
            class="band"
            role="img"
            aria-label="{side.label}, night {band.number}: {describe(band.light)}, {band.carbon.with_commas()} units"
            style.height="{F64(band.carbon) / F64(most) * tallest_pile}px"
            style.background-color="rgb({color.r} {color.g} {color.b})"
          ></div>
        }
        <p><b>"{side.label}: "</b> "{outcome.carbon().with_commas()} units"</p>
      </div>
    }
  </figure>
}

// The edges of the part of the chart that has the lines.
const left = 40.0
const right = 292.0
const top = 16.0
const bottom = 176.0

// The minutes that the chart runs between, and the meters at its bottom.
data Scales { first: Int, last: Int, deepest: Int }

// Both sides were read at the same hours, for at least a day.
fn Scales.of(report: Report) -> Scales {
  (a, b) = (report.a.hourly, report.b.hourly)
  var deepest = 100
  for reading in a + b { deepest = max(deepest, reading.meters.ceil_div(100) * 100) }
  Scales { first: a[0].minute, last: a[a.size - 1].minute, deepest }
}

fn Scales.x(self, minute: Int) -> F64 {
  left + (right - left) * F64(minute - @first) / F64(@last - @first)
}

fn Scales.y(self, meters: Int) -> F64 { top + (bottom - top) * F64(meters) / F64(@deepest) }

fn Scales.points(self, hourly: [Reading]) -> Text {
  hourly
    .map(reading => "{@x(reading.minute).to_fixed(1)},{@y(reading.meters).to_fixed(1)}")
    .join(" ")
}

// A long test has room for fewer labels.
fn Scales.is_labeled(self, minute: Int) -> Bool {
  minute % (if @last - @first < 3 * day { 6 * hour } else { 12 * hour }) == 0
}

pub view DepthChart(report: Report) {
  scales = Scales.of(report)

  <figure class="depth-chart">
    <figcaption>
      "The animals' average depth"
      for side in Side.all {
        <span>
          <svg viewBox="0 0 24 4" width="24" aria-hidden="true">
            <line class="side-{side.name}" x2="24" y1="2" y2="2"/>
          </svg>
          {side.label}
        </span>
      }
    </figcaption>
    <svg
      viewBox="0 0 300 208"
      role="img"
      aria-label="Each side's average depth at each hour, with the test's nights shaded. A's line is solid, and B's is dashed."
    >
      for night in report.a.nights key night.band.number {
        began = night.at_nightfall.minute
        (dusk, dawn) = (scales.x(began), scales.x(began + day - nightfall + night_end))
        <rect x={dusk} y={top} width={dawn - dusk} height={bottom - top}/>
        <text class="night" x={(dusk + dawn) / 2.0} y={top - 5.0}>"Night {night.band.number}"</text>
      }
      for meters in 0..=scales.deepest by 100 {
        y = scales.y(meters)
        <line class="rule" x1={left} x2={right} y1={y} y2={y}/>
        <text class="meters" x={left - 4.0} y={y}>"{meters}"</text>
      }
      for reading in report.a.hourly key reading.minute {
        if not scales.is_labeled(reading.minute) { continue }
        x = scales.x(reading.minute)
        <line class="rule" x1={x} x2={x} y1={bottom} y2={bottom + 3.0}/>
        <text class="hour" x={x} y={bottom + 14.0}>"{reading.minute % day / hour}"</text>
      }
      <text class="axis" transform="translate(9 {(top + bottom) / 2.0}) rotate(-90)">
        "Depth (m)"
      </text>
      <text class="axis" x={(left + right) / 2.0} y={bottom + 28.0}>"Hour of the day"</text>
      for side in Side.all {
        <polyline class="side-{side.name}" points={scales.points(report.outcome(side).hourly)}/>
      }
    </svg>
  </figure>
}
