// The space that's needed, as figures and as a bar that freed and promised space fill.
import ../../share/lengths { Metres }
import ../../src/planning { Balance }
import ./wording { metres }

pub view SpaceGauge(balance: Balance) {
  live whole = balance.freed + balance.promised + balance.missing

  <div class="card gauge">
    <dl>
      <Figure kind="needed" label="Needed" length={balance.needed} hint="for new work"/>
      <Figure kind="freed" label="Freed" length={balance.freed} hint="the hulls have left"/>
      <Figure
        kind="promised"
        label="Promised"
        length={balance.promised}
        hint="the hulls are still here"
      />
      <Figure
        kind="missing"
        label="Still to find"
        length={balance.missing}
        hint="by asking owners"
      />
    </dl>
    if @whole > 0 {
      <div class="gauge-bar" aria-hidden="true">
        <span class="freed" style.width="{percent(balance.freed, @whole)}%"></span>
        <span class="promised" style.width="{percent(balance.promised, @whole)}%"></span>
        if balance.needed > 0 { <i style.left="{percent(balance.needed, @whole)}%"></i> }
      </div>
    }
  </div>
}

view Figure(kind: Literal, label: Str, length: Metres, hint: Str) {
  <div class={kind}>
    <dt>{label}</dt><dd class="figure">{metres(length)}</dd><dd class="muted">{hint}</dd>
  </div>
}

fn percent(part: Metres, whole: Metres) -> F64 {
  (1000.0 * F64(part.units) / F64(whole.units)).round() / 10.0
}
