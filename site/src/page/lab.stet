// At each frame, this passes the controls to the world, moves it on and draws it.
import graphics
import widgets/toasts
import ../census { Census }
import ../furnace { Jet }
import ../growth/mix
import ../growth/planting { Seed }
import ../picture/eyepiece { Lens }
import ../picture/scene { Scene, Viewing }
import ../picture/spotlight { Spotlight }
import ../presses { Notice }
import ../quiz/evidence { Tally }
import ../quiz/quiz { Quiz }
import ../rules/slide
import ../timeline { Bar }
import ../world { World }
import ./caption
import ./cooling
import ./examiner
import ./microscope
import ./mixer
import ./polarizer

// The first melt has already cooled for this many seconds, so that the page opens on crystals.
const head_start = 27.0

// The figures on the page are brought up to date this often, in milliseconds.
const census_interval = 200.0

// These are copies of the parts of the world that the views show.
pub var quiz = Quiz(0)
pub var lens = Lens {}
pub var census: Census? = none
pub var bars: List<Bar> = []
pub var tallies: List<Tally> = []
var notice: Notice? = none
var description = ""

pub live words = if @notice is some(notice) { caption.of_notice(notice) } else { @description }

// The world is a local, since a var's lists would be copied at every frame. It keeps nothing on the
// GPU, so the rock outlasts the loss of one.
pub fn run() {
  var world = World(mix.parts_of(:granite), Random.below(1_000_000))
  world.advance(head_start, :slow)
  var last_frame = await Window.next_frame(), next_census = 0.0
  loop {
    now = await Window.next_frame()

    // A hidden tab gets no frames, so the gap is limited.
    seconds = min((now - last_frame) / 1000.0, 0.25)
    last_frame = now
    take_orders(edit world)
    world.advance(seconds, cooling.pace, jet: jet_on(world))
    world.move_lens(chosen_lens(), seconds)
    @lens = world.lens
    @notice = world.presses.notice
    polarizer.drift(seconds)
    draw(world)
    if now >= next_census {
      report(world)
      next_census = now + census_interval
    }
  }
}

fn take_orders(edit world: World) {
  // These come first, since they were aimed at the slide as it was last drawn.
  for down in microscope.take_presses() {
    cell = slide.cell_at(world.lens.place_at(down.spot))
    world.press(
      if down.mineral is some(mineral) { :seed(Seed { mineral, cell }) } else { :other_tool }
    )
  }

  if mixer.take_order() is some(parts) {
    world = World(parts, Random.below(1_000_000))
    cooling.end_quench()
    @quiz = world.quiz
  }

  // A question would stop the slide, so the quiz waits a tick for any seed that came before it.
  if world.presses.has_seeds_waiting() { return }
  for request in examiner.take_requests() {
    world.handle(request)
    if request is :ask and world.quiz.round is none {
      toasts.show("There's no pair to ask about yet. Grow more large grains, or pour a new melt.")
    }

    @quiz = world.quiz
  }
}

fn report(world: World) {
  counted = Census(world.magma)
  @description = describe(world, counted)
  @census = counted
  @bars = timeline.bars_of(world.magma.rock)
  @tallies = evidence.tallies_of(world.quiz.marks, world.magma.rock)
}

fn describe(world: World, counted: Census) -> Text {
  if world.flashback() is some(tick) { return "Replaying the record: {caption.time_of(tick)}" }

  // Pointing at a grain would give the answer away.
  if world.quiz.round is some(round) and round.choice is none {
    return "Which began first, A or B?"
  }

  if microscope.spot is some(spot) {
    return caption.of_cell(world.magma, slide.cell_at(world.lens.place_at(spot)))
  }

  if world.quiz.round is not none { return "The slide waits until you're done with the quiz." }
  caption.of_slide(counted, cooling.tool.hint)
}

fn chosen_lens() -> Lens {
  if cooling.tool is :magnify { Lens.magnifying(microscope.last_pressed) } else { Lens {} }
}

fn jet_on(world: World) -> Jet? {
  if not microscope.is_pressed or world.quiz.round is not none { return none }
  place = world.lens.place_at(try microscope.spot)
  match cooling.tool {
    :cool => Jet { place, is_hot: false }
    :heat => Jet { place, is_hot: true }
    :magnify | :seed => none
  }
}

fn draw(world: World) {
  canvas = microscope.canvas else return
  graphics.resize_to_display(canvas, most_pixels: 2_000_000)
  viewing = Viewing {
    light: polarizer.light,
    lens: world.lens,
    time: F32(world.time),
    spotlight: Spotlight(world.quiz.round?.question, world.marks_contact()),
  }

  shown = if world.flashback() is some(tick) {
    Scene.recalled(world.magma, tick)
  } else {
    Scene(world.magma)
  }

  shown.draw(canvas, viewing, jet_on(world))
}
