// The canvas, and the pointer on it.
import browser
import gpu
import math { tau }
import shading { Vec2, vec2 }
import ../picture/eyepiece { field_radius }
import ../rules/minerals { Mineral }
import ./cooling
import ./polarizer

var element_on_page: HTMLCanvasElement? = none
var has_gpu: Bool? = none

// This is none while there's nothing to draw with.
pub live canvas = if @has_gpu == true { @element_on_page } else { none }

// Where the pointer is in the eyepiece, if it's over the slide.
pub var spot: Vec2? = none
pub var last_pressed = Vec2.zero()

// The slide and the ring can each be held by one pointer, which keeps its hold until it's lifted.
data Grip { pointer: Int, at: Vec2 }

var on_slide: Int? = none
var on_ring: Grip? = none
pub live is_pressed = @on_slide is not none

// Where a pointer came down on the slide, and what it's to plant. These are kept for the next
// frame, since a tap may be over by then.
pub data PointerDown { spot: Vec2, mineral: Mineral? }

var presses: List<PointerDown> = []

pub fn take_presses() -> List<PointerDown> {
  if @presses.is_empty() { [] } else { replace(edit @presses, []) }
}

// A browser may take its GPU away, as after a long sleep, and then have none for a while.
task find_gpu {
  loop {
    @has_gpu = await gpu.start()
    if @has_gpu == true {
      await gpu.lost()
      @has_gpu = none
    }

    await sleep(2s)
  }
}

fn spot_of(event: PointerEvent) -> Vec2 {
  vec2(F32(event.x / max(event.width, 1.0)), F32(event.y / max(event.height, 1.0))) * 2 - 1
}

fn can_aim(event: PointerEvent) -> Bool { @on_slide is none or @on_slide == event.id }

fn move(event: PointerEvent) {
  to = spot_of(event)
  if @on_ring is some(grip) and grip.pointer == event.id {
    polarizer.turn_by_hand(F64(grip.at.cross(to).atan2(grip.at.dot(to))) / tau * 360.0)
    @on_ring = Grip { ..grip, at: to }
  } else if can_aim(event) {
    @spot = if to.length() < field_radius { to } else { none }
    if @is_pressed and @spot is not none { @last_pressed = to }
  }
}

fn press(event: PointerEvent) {
  if event.button != 0 { return }
  at = spot_of(event)
  if at.length() < field_radius {
    @presses.push(PointerDown { spot: at, mineral: cooling.to_plant })
    if @on_slide is none { @on_slide = event.id }
    move(event)
  } else if @on_ring is none {
    @on_ring = Grip { pointer: event.id, at }
  }
}

fn release(event: PointerEvent) {
  if @on_slide == event.id { @on_slide = none }
  if @on_ring?.pointer == event.id { @on_ring = none }
}

pub view Microscope(caption: Str, children: view()) {
  <figure class="microscope">
    <div class="eyepiece">
      <canvas
        role="img"
        aria-label="A slice of cooling magma under a microscope"
        class.on-ring={@spot is none}
        on.mount={@element_on_page = element}
        on.pointerdown={press(event)}
        on.pointermove={move(event)}
        on.pointerup={release(event)}
        on.pointercancel={release(event)}
        on.pointerleave={if can_aim(event) { @spot = none }}
      ></canvas>
      children()
      if @has_gpu == false { <p class="no-gpu">"This page needs WebGPU."</p> }
    </div>
    <figcaption>{caption}</figcaption>
  </figure>
}
