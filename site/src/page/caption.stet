// The words under the microscope, which say what came of a seed, what's under the pointer, or else
// what to try.
import ../census { Census }
import ../growth/magma { Magma, tick_seconds }
import ../growth/planting { Obstacle }
import ../presses { Notice }
import ../rules/minerals { Mineral }
import ../rules/rock { Birth }
import ../rules/slide { Cell }

pub fn of_slide(census: Census, hint: Str) -> Text {
  if not census.is_solid() { return "{hint} Drag the ring to turn the filters." }
  grains = census.grain_count.with_noun("grain", "grains")
  "You've made {census.rock_name()}, with {grains}. Try the quiz, the tint plate or the torch."
}

pub fn of_cell(magma: Magma, cell: Cell) -> Text {
  if magma.rock.owner(cell) is some(id) {
    birth = magma.rock.grains[id].birth
    return "{birth.mineral.label}, which began after {time_of(birth.tick)}, at {birth.degrees.with_commas()} °C"
  }

  degrees = magma.heat.at(cell)
  if degrees < minerals.glass_degrees { "Glass" } else { "Melt at {degrees.with_commas()} °C" }
}

pub fn of_notice(notice: Notice) -> Text {
  match notice {
    :tried(:planted(birth)) => planted(birth)
    :tried(:refused(mineral, obstacle)) => "Nothing planted: {reason(mineral, obstacle)}."
    :nothing_more(birth) => "{planted(birth)} Nothing more was planted."
    :question_was_open => "Nothing planted: the slide was waiting for the quiz."
  }
}

fn planted(birth: Birth) -> Text {
  "Planted {birth.mineral.name} at {birth.degrees.with_commas()} °C."
}

// These are in the past tense, since the slide moves on while they're being read.
fn reason(mineral: Mineral, obstacle: Obstacle) -> Text {
  range = "{mineral.name} ({mineral.hottest.with_commas()} to {mineral.coldest} °C)"
  match obstacle {
    :grain => "there was already a grain there"
    :too_hot(degrees) => "{degrees.with_commas()} °C was too hot for {range}"
    :too_cold(degrees) => "{degrees.with_commas()} °C was too cold for {range}"
    :too_little(ingredient) => "the melt there had too little {ingredient.name} for {mineral.name}"
  }
}

// Two decimals are enough to tell any two ticks apart.
pub fn seconds_of(tick: Int) -> Text { (F64(tick) * tick_seconds).to_fixed(2) }

pub fn time_of(tick: Int) -> Text { "{seconds_of(tick)} s" }

expect time_of(247) == "12.35 s"
