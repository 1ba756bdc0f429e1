// The controls for mixing a new melt.
import ../growth/mix { Preset }
import ../rules/ingredients { Amounts, Ingredient }

var parts = mix.parts_of(:granite)
var to_pour: Amounts? = none

// Returns the mix, once, after someone has asked to pour it.
pub fn take_order() -> Amounts? { @to_pour.take() }

fn choose(preset: Preset) {
  @parts = mix.parts_of(preset)
  @to_pour = @parts
}

fn set_parts(changed: Ingredient, count: Size) {
  @parts =
    Amounts.by(ingredient => if ingredient == changed { count } else { @parts.of(ingredient) })
}

pub view Mixer() {
  <section>
    <h2>"Mix a melt"</h2>
    <div class="segmented" role="group" aria-label="Ready-made mixes">
      for preset in Preset.all {
        <button aria-pressed={@parts == mix.parts_of(preset)} on.click={choose(preset)}>
          {preset.label}
        </button>
      }
    </div>
    for ingredient in Ingredient.all { <Scoop ingredient={ingredient}/> }
    <button on.click={@to_pour = @parts}>"Pour this mix"</button>
  </section>
}

view Scoop(ingredient: Ingredient) {
  <div class="slider {ingredient.name}">
    <label for="scoop-{ingredient.name}"><i class="dot"></i>{ingredient.label}</label>
    <input
      id="scoop-{ingredient.name}"
      type="range"
      min={if ingredient is :silica { 35 } else { 0 }}
      max={if ingredient is :silica { 90 } else { 40 }}
      value={@parts.of(ingredient)}
      on.input={set_parts(ingredient, value)}
    />
    <span>"{@parts.percent(ingredient).to_fixed(0)}%"</span>
  </div>
}
