// A diagram of why a shadow gives a height: the ray that grazes the top lands at the shadow's tip.
import ./logbook { Reading }
import ./look { Look }
import ./ruler { Estimate }

// Places in the drawing. The sonar is at (left, top), and the sand is along `floor`.
const left = 16.0
const right = 356.0
const top = 8.0
const floor = 54.0

pub view SideView(sight: Look, reading: Reading?, estimate: Estimate?) {
  across = (right - left) / sight.far()

  <svg viewBox="0 0 360 70" role="img" aria-label="The sonar and the shadow, from the side">
    <path class="sand" d="M 4 {floor} H {right}"/>
    <path class="plumb" d="M {left} {top} V {floor}"/>
    <text id="altitude" x={left + 6.0} y={floor - 22.0}>"{sight.altitude.to_fixed(1)} m up"</text>
    if reading is some(taken) and estimate is some(given) {
      start = left + F64(taken.start) / 100.0 * across
      tip = left + F64(taken.tip) / 100.0 * across
      tall = given.meters() / sight.altitude * (floor - top)
      <path class="beam" d="M {left} {top} L {start} {floor - tall} V {floor} H {left} Z"/>
      <path class="shadow" d="M {start} {floor - tall} L {tip} {floor} v 1.5 H {start} Z"/>
      <path class="ray" d="M {left} {top} L {tip} {floor}"/>
      <rect class="thing" x={start - 8.0} y={floor - tall} width="8" height={tall}/>
      <text id="tip" x={max(tip, 70.0)} y={floor + 14.0} text-anchor="end">
        "{(F64(taken.tip) / 100.0).to_fixed(1)} m out"
      </text>
    } else {
      <text
        class="unknown"
        x={left + min(sight.range, sight.far()) * across}
        y={floor - 5.0}
        text-anchor="middle"
      >
        "?"
      </text>
    }
    <circle class="fish" cx={left} cy={top} r="4"/>
  </svg>
}
