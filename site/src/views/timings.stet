// How a poem's rehearsals went, in words and as a small chart.
import ../model/rules { Rules }
import ../model/timing { Overtime, RunTime, clock, nearest_second, run_clock }
import ../wording { overtime_summary }

// A bar is one unit long for each second from the cutoff, up to this many.
const longest_bar = 25
const chart_width = 110.0
const widest_slot = 14.0

pub view Timings(overtime: Overtime, rehearsals: [RunTime], rules: Rules) {
  <div class="timings">
    <p>
      <strong class="overtime risk-{overtime.risk().name}">{overtime_summary(overtime)}</strong>
      <small class="spread">{spread(rehearsals)}</small>
    </p>
    if not rehearsals.is_empty() { <RunChart rehearsals={rehearsals} rules={rules}/> }
  </div>
}

fn spread(rehearsals: [RunTime]) -> Text {
  shown = rehearsals.map(nearest_second)
  (some(shortest), some(longest)) = (shown.min(), shown.max()) else return "Its risk is unknown"
  if shortest == longest { clock(longest) } else { "{clock(shortest)} to {clock(longest)}" }
}

// Each run is a bar, oldest first. It rises above the line if it was over, and hangs below if not.
view RunChart(rehearsals: [RunTime], rules: Rules) {
  live slot = min(widest_slot, chart_width / F64(max(rehearsals.size, 1)))
  live margin = (chart_width - @slot * F64(rehearsals.size)) / 2.0

  <svg viewBox="0 -25 110 50" role="img" aria-label="Runs: {rehearsals.map(run_clock).join(", ")}">
    for place, run in rehearsals key place {
      pace = rules.pace(run)
      length = (nearest_second(run) - rules.cutoff()).abs().clamp(2, longest_bar)
      <rect
        class="pace-{pace.name}"
        x={@margin + @slot * (F64(place) + 0.15)}
        y={if pace == :over { -length } else { 0 }}
        width={@slot * 0.7}
        height={length}
        rx="1.5"
      />
    }
    <line x1="0" x2={chart_width} y1="0" y2="0"/>
  </svg>
}

pub view Legend(rules: Rules) {
  <div class="legend">
    "Rehearsals:"
    <span class="pace-on_time">"within {clock(rules.time_limit)}"</span>
    if rules.grace > 0 { <span class="pace-in_grace">"in the grace"</span> }
    <span class="pace-over">"over {clock(rules.cutoff())}"</span>
  </div>
}
