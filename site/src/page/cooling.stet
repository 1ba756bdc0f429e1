// The controls for the temperature, and the choice of what the pointer does.
import ../furnace { Pace }
import ./choice { Choice }

// What the pointer does on the slide.
pub table Tool | label: Str  | hint: Str {
  cool         | "Cold jet"  | "Press and hold on the melt to cool it."
  heat         | "Torch"     | "Press and hold on a crystal to melt it."
  magnify      | "Magnifier" | "Press and drag to look around the slide."
}

pub var tool = Tool.cool
pub var pace = Pace.slow

// Otherwise a new melt would be glass before anyone could watch it.
pub fn end_quench() {
  if @pace is :quench { @pace = :slow }
}

table advice(chosen: Pace) -> Str {
  :hold   => "Only your pointer takes heat away."
  :slow   => "Deep underground, a few crystals grow large."
  :fast   => "Near the surface, many crystals stay small."
  :quench => "After an eruption, the melt freezes to glass."
}

pub view Cooling() {
  <section>
    <h2>"Cool it"</h2>
    <Choice title="Pointer" items={Tool.all} chosen={edit @tool}>
      view label(item) { {item.label} }
    </Choice>
    <Choice title="Cooling" items={Pace.all} chosen={edit @pace}>
      view label(item) { {item.label} }
    </Choice>
    <p class="muted">{advice(@pace)}</p>
  </section>
}
