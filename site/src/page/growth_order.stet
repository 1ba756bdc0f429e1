// A dialog with a chart of when each mineral grew, and what the quiz has shown of their order.
import widgets/dialog
import ../growth/magma { ticks_per_second }
import ../quiz/evidence { Tally }
import ../timeline { Bar, Scale }
import ./caption

pub view GrowthOrder(bars: List<Bar>, tallies: List<Tally>) {
  var is_open = false

  <button on.click={@is_open = true}>"Order of growth"</button>
  if @is_open {
    <dialog.Dialog class="order" aria-labelledby="order-title" on.close={@is_open = false}>
      <h2>
        <span id="order-title">"Order of growth"</span>
        <button class="small" on.click={@is_open = false}>"Close"</button>
      </h2>
      if bars.is_empty() {
        <p>"There are no grains on the slide."</p>
      } else {
        <Chart bars={bars}/>
      }
      <h3>"Your evidence"</h3>
      if tallies.is_empty() {
        <p class="muted">
          "None yet. It comes from scored questions about two different minerals."
        </p>
      } else {
        <ul class="evidence">
          for tally in tallies key (tally.upper, tally.lower) { <li>{tally.words()}</li> }
        </ul>
      }
    </dialog.Dialog>
  }
}

view Chart(bars: List<Bar>) {
  live scale = Scale(bars)

  <p class="muted">"Each bar runs from when a mineral began to when the last of it set."</p>
  <ol class="bars">
    for bar in bars key bar.mineral {
      (left, right) = (@scale.percent_across(bar.from), @scale.percent_across(bar.to))
      <li class={bar.mineral.name}>
        <span>{bar.mineral.label}</span>
        <small>"{caption.seconds_of(bar.from)} to {caption.time_of(bar.to)}"</small>
        <div style.background-size="{100.0 / F64(@scale.steps)}%">
          <i style.left="{left}%" style.width="{right - left}%"></i>
        </div>
      </li>
    }
  </ol>
  <div class="scale" aria-hidden="true">
    for seconds in @scale.labels() {
      <span style.left="{@scale.percent_across(seconds * ticks_per_second)}%">
        {seconds.with_commas()}
      </span>
    }
  </div>
  <p class="muted unit">"Seconds since the melt was poured"</p>
}
