// The controls for the temperature, and the choice of what the pointer does.
import ../furnace { Pace }
import ../rules/minerals { Mineral }
import ./choice { Choice }

// What the pointer does on the slide.
pub table Tool | label: Str  | hint: Str {
  cool         | "Cold jet"  | "Press and hold on the melt to cool it."
  heat         | "Torch"     | "Press and hold on a crystal to melt it."
  magnify      | "Magnifier" | "Press and drag to look around the slide."
  seed         | "Seed"      | "Press on the melt to plant a seed."
}

pub var tool = Tool.cool
pub var pace = Pace.slow
var mineral = Mineral.plagioclase

// What a press on the slide would plant.
pub live to_plant: Mineral? = if @tool is :seed { @mineral } else { none }

// Otherwise a new melt would be glass before anyone could watch it.
pub fn end_quench() {
  if @pace is :quench { @pace = :slow }
}

table advice(chosen: Pace) -> Str {
  :hold   => "Only your pointer takes heat away."
  :slow   => "Deep underground, a few crystals grow large."
  :fast   => "Near the surface, many crystals stay small."
  :quench => "After an eruption, the melt freezes to glass."
}

pub view Cooling() {
  <section>
    <h2>"Cool it"</h2>
    <Choice title="Pointer" items={Tool.all} chosen={edit @tool}>
      view label(item) { {item.label} }
    </Choice>
    if @tool is :seed {
      <div class="minerals">
        <Choice title="Mineral to plant" items={Mineral.all} chosen={edit @mineral}>
          view label(item) { {item.label} }
        </Choice>
      </div>
    }
    <Choice title="Cooling" items={Pace.all} chosen={edit @pace}>
      view label(item) { {item.label} }
    </Choice>
    <p class="muted">{advice(@pace)}</p>
  </section>
}
