// A terrace's ledge, its sign and its cistern.
import ../names { terrace_name }
import ../rules/line { Line }
import ./layout { Layout, bucket_height, car_width, cistern_middle, pipe_depth }
import ./warning { WarningSign }

pub view Ledge(layout: Layout, terrace: Size) {
  <g transform={layout.at(terrace, 0.0).translation()}>
    <path class="arches" d={arches}/>
    <rect class="paving" x="-14" width="2400" height="7" rx="3"/>
    <g class="sign" transform="translate({layout.street + 22.0} 23)">
      <rect x="-14" y="-14" width="124" height="28" rx="14"/>
      <circle r="11"/>
      <text class="numeral" y="5.5">{terrace + 1}</text>
      <text class="name" x="18" y="5.5">{terrace_name(terrace)}</text>
    </g>
  </g>
}

const arches = "M-8 6v22" + "h6a12 14 0 0 1 24 0".repeat(80) + "v-22z"

// It joins the cistern to every line that stops at the terrace.
pub view Pipe(layout: Layout, lines: List<Line>, terrace: Size) {
  <path
    class="pipe"
    transform={layout.at(terrace, 0.0).translation()}
    d="M{cistern_middle} 7V{pipe_depth}H{last_berth(layout, lines, terrace)}"
  />
}

fn last_berth(layout: Layout, lines: [Line], terrace: Size) -> F64 {
  var furthest = 0.0
  for index, line in lines {
    if line.top == terrace or line.bottom == terrace {
      furthest = max(furthest, layout.tracks[index] + car_width(line) / 2.0 + 6.0)
    }
  }

  furthest
}

// `level` is in buckets, and has a fraction while water is running.
pub view Cistern(layout: Layout, terrace: Size, capacity: Size, level: F64, is_culprit: Bool) {
  live height = F64(capacity) * bucket_height

  <g
    class="cistern"
    class.culprit={is_culprit}
    transform={layout.at(terrace, cistern_middle - 34.0).translation()}
  >
    <rect class="inside" y={-@height} width="68" height={@height}/>
    <rect class="water" y={-level * bucket_height} width="68" height={level * bucket_height}/>
    for mark in 1..capacity { <path class="mark" d="M0 {F64(mark) * -bucket_height}h68"/> }
    <path class="walls" d="M-3 {-@height - 2.0}V0M71 {-@height - 2.0}V0"/>
    <g transform="translate(34 {-@height - 21.0})">
      <g class="reading">
        <rect class="plate" x="-31" y="-14" width="62" height="28" rx="14"/>
        <text class="gauge" y="7">{level.to_fixed(0)}<tspan>"/{capacity}"</tspan></text>
      </g>
    </g>
    if is_culprit {
      <g class="warning-sign" transform="translate(-34 -24)"><WarningSign/></g>
    }
  </g>
}
