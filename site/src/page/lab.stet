// At each frame, this passes the controls to the world, moves it on and draws it.
import graphics
import ../census { Census }
import ../furnace { Jet }
import ../growth/mix
import ../picture/scene { Scene, Viewing }
import ../rules/slide
import ../world { World }
import ./caption
import ./cooling
import ./microscope
import ./mixer
import ./polarizer

// The first melt has already cooled for this many seconds, so that the page opens on crystals.
const head_start = 27.0

// The figures on the page are brought up to date this often, in milliseconds.
const census_interval = 200.0

pub var latest: Census? = none
pub var words = ""

// The world is a local, since a var's lists would be copied at every frame. It keeps nothing on the
// GPU, so the rock outlasts the loss of one.
pub fn run() {
  var world = World(mix.parts_of(:granite), Random.below(1_000_000))
  world.advance(head_start, :slow)
  var last_frame = await Window.next_frame(), next_census = 0.0
  loop {
    now = await Window.next_frame()

    // A hidden tab gets no frames, so the gap is limited.
    seconds = min((now - last_frame) / 1000.0, 0.25)
    last_frame = now
    if mixer.take_order() is some(parts) { world = World(parts, Random.below(1_000_000)) }
    world.advance(seconds, cooling.pace, jet: jet_on(world))
    polarizer.drift(seconds)
    draw(world)
    if now >= next_census {
      report(world)
      next_census = now + census_interval
    }
  }
}

fn report(world: World) {
  counted = Census(world.magma)
  @words = if microscope.spot is some(spot) {
    caption.of_cell(world.magma, slide.cell_at(world.lens.place_at(spot)))
  } else {
    caption.of_slide(counted, cooling.tool.hint)
  }

  @latest = counted
}

fn jet_on(world: World) -> Jet? {
  if not microscope.is_pressed { return none }
  Jet { place: world.lens.place_at(try microscope.spot), is_hot: cooling.tool is :heat }
}

fn draw(world: World) {
  canvas = microscope.canvas else return
  graphics.resize_to_display(canvas, most_pixels: 2_000_000)
  viewing = Viewing { light: polarizer.light, lens: world.lens, time: F32(world.time) }
  Scene(world.magma).draw(canvas, viewing, jet_on(world))
}
