// The space that's needed, as figures and as a bar that freed and promised space fill.
import ../../share/lengths { Metres }
import ../../src/planning { Balance }
import ./wording { metres }

// While space is still to find, the bar is at most this full, so that a small gap can be seen.
const fullest_while_short = 0.97

pub view SpaceGauge(balance: Balance) {
  live in_time = balance.promised - balance.too_late
  live found = F64((balance.freed + @in_time).units)
  live whole = max(
    F64(balance.needed.units),
    if balance.missing > 0 { @found / fullest_while_short } else { @found },
  )

  <div class="card gauge">
    <dl>
      <Figure kind="needed" label="Needed" length={balance.needed} hint="for new work"/>
      <Figure kind="freed" label="Freed" length={balance.freed} hint="the hulls have left"/>
      <Figure
        kind="promised"
        label="Promised"
        length={balance.promised}
        hint="the hulls are still here"
        too_late={balance.too_late}
      />
      <Figure
        kind="missing"
        label="Still to find"
        length={balance.missing}
        hint="by asking owners"
      />
    </dl>
    if @whole > 0.0 {
      <div class="gauge-bar" aria-hidden="true">
        <span class="freed" style.width="{percent(balance.freed, @whole)}%"></span>
        <span class="promised" style.width="{percent(@in_time, @whole)}%"></span>
        if balance.missing > 0 {
          <i style.left="100%"></i>
        } else if balance.needed > 0 {
          <i style.left="{percent(balance.needed, @whole)}%"></i>
        }
      </div>
    }
  </div>
}

view Figure(kind: Literal, label: Str, length: Metres, hint: Str, too_late: Metres = 0) {
  <div class={kind}>
    <dt>{label}</dt><dd class="figure">{metres(length)}</dd><dd class="muted">{hint}</dd>
    if too_late > 0 {
      <dd class="too-late">"{metres(too_late)} of it is too late"</dd>
    }
  </div>
}

fn percent(part: Metres, whole: F64) -> F64 { (1000.0 * F64(part.units) / whole).round() / 10.0 }
