// The controls for the light.
import math { tau }
import ../picture/optics { Filters, Light }
import ./choice { Choice }

const degrees_per_second = 10.0
const standard_microns = 30

var filters = Filters.crossed
var degrees = 0.0
var is_turning = not Window.matches_media("(prefers-reduced-motion: reduce)")
var microns = standard_microns

pub live light = Light {
  filters: @filters,
  angle: F32(@degrees / 360.0 * tau),
  microns: F32(@microns),
}

pub fn drift(seconds: F64) {
  if @is_turning { turn_to(@degrees + degrees_per_second * seconds) }
}

// Once someone has turned the filters, they stay where they're put.
pub fn turn_by_hand(more_degrees: F64) {
  @is_turning = false
  turn_to(@degrees + more_degrees)
}

fn turn_to(angle: F64) { @degrees = angle - (angle / 360.0).floor() * 360.0 }

pub view Polarizer() {
  live whole_degrees = @degrees.round().to_int_clamped() % 360

  <section>
    <h2>"Turn the filters"</h2>
    <Choice title="Filters" items={Filters.all} chosen={edit @filters}>
      view label(item) { {item.label} }
    </Choice>
    <div class="slider">
      <label for="angle">"Angle"</label>
      <input
        id="angle"
        type="range"
        min="0"
        max="359"
        value={@whole_degrees}
        on.input={turn_by_hand(F64(value) - @degrees)}
      />
      <span>"{@whole_degrees}°"</span>
    </div>
    <div
      class="slider"
      data-tip="A standard slice is {standard_microns} µm. A thicker one colors even quartz."
    >
      <label for="thickness">"Thickness"</label>
      <input id="thickness" type="range" min="15" max="120" value={edit @microns}/>
      <span>"{@microns} µm"</span>
    </div>
    <label><input type="checkbox" role="switch" checked={edit @is_turning}/>"Keep turning"</label>
  </section>
}
