// The words under the microscope, which say what's under the pointer, or else what to try.
import ../census { Census }
import ../growth/magma { Magma, tick_seconds }
import ../rules/minerals
import ../rules/slide { Cell }

pub fn of_slide(census: Census, hint: Str) -> Text {
  if not census.is_solid() { return "{hint} Drag the ring to turn the filters." }
  grains = census.grain_count.with_noun("grain", "grains")
  "You've made {census.rock_name()}, with {grains}. Try the quiz, the tint plate or the torch."
}

pub fn of_cell(magma: Magma, cell: Cell) -> Text {
  if magma.rock.owner(cell) is some(id) {
    birth = magma.rock.grains[id].birth
    return "{birth.mineral.label}, which began after {time_of(birth.tick)}, at {birth.degrees.with_commas()} °C"
  }

  degrees = magma.heat.at(cell)
  if degrees < minerals.glass_degrees { "Glass" } else { "Melt at {degrees.with_commas()} °C" }
}

// Two decimals are enough to tell any two ticks apart.
pub fn seconds_of(tick: Int) -> Text { (F64(tick) * tick_seconds).to_fixed(2) }

pub fn time_of(tick: Int) -> Text { "{seconds_of(tick)} s" }

expect time_of(247) == "12.35 s"
