// Two small bars that show how much of its tolerance a set has used.
import ../rules/blades { Blade, Tolerance }
import ../rules/schedule

pub view Gauges(blades: [Blade], tolerance: Tolerance) {
  gap = schedule.gap_between(blades)

  <div class="gauges">
    <Gauge measure="Mass" gap={gap.mass} allowed={tolerance.mass} unit="kg"/>
    <Gauge measure="Moment" gap={gap.moment} allowed={tolerance.moment} unit="kg·m"/>
  </div>
}

view Gauge(measure: Str, gap: Int, allowed: Int, unit: Str) {
  percent = min(100, 100 * gap / max(1, allowed))

  <div
    class="gauge"
    class.over={gap > allowed}
    data-tip="{measure}: the widest gap in the set, and the most allowed"
  >
    <span class="track"><span style.width="{percent}%"></span></span>
    "{gap.with_commas()} of {allowed.with_commas()} {unit}"
  </div>
}
