// What has crystallized so far, and what's left to do it with.
import ../census { Census }
import ../rules/ingredients { Ingredient }
import ../rules/minerals { Mineral }

// The chart runs from 1,200 degrees on the left to 500 on the right.
fn percent_across(degrees: Int) -> F64 { (F64(1200 - degrees) / 7.0).clamp(0.0, 100.0) }

pub view Progress(census: Census) {
  <section>
    <h2>"Watch them grow" <small class="degrees">"{census.degrees.with_commas()} °C"</small></h2>
    <ul class="sequence" aria-label="Each mineral's temperature range, and its share of the slide">
      for mineral in Mineral.all { <Range mineral={mineral} census={census}/> }
    </ul>
    <p class="muted">"Left in the melt"</p>
    <ul class="leftovers">
      for ingredient in Ingredient.all {
        left = census.percent_left(ingredient)
        <li class={ingredient.name} data-tip={ingredient.label}>
          <div><i style.width="{left}%"></i></div>
          "{ingredient.symbol} {left}%"
        </li>
      }
    </ul>
  </section>
}

view Range(mineral: Mineral, census: Census) {
  <li
    class.in-range={mineral.coldest <= census.degrees <= mineral.hottest}
    class.absent={census.cells.get(Int(mineral)) == 0}
  >
    <span>{mineral.label}</span>
    <div>
      <i
        class={mineral.key.name}
        style.left="{percent_across(mineral.hottest)}%"
        style.right="{100.0 - percent_across(mineral.coldest)}%"
      ></i>
      <b style.left="{percent_across(census.degrees)}%"></b>
    </div>
    <span class="share">"{census.percent([mineral])}%"</span>
  </li>
}
