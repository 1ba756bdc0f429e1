// The canvas, and the pointer on it.
import browser
import gpu
import math { tau }
import shading { Vec2, vec2 }
import ../picture/eyepiece { field_radius }
import ./polarizer

var element_on_page: HTMLCanvasElement? = none
var has_gpu: Bool? = none

// This is none while there's nothing to draw with.
pub live canvas = if @has_gpu == true { @element_on_page } else { none }

// Where the pointer is in the eyepiece, if it's over the slide.
pub var spot: Vec2? = none
pub var is_pressed = false
pub var last_pressed = Vec2.zero()

// Where the ring is being held, while it's dragged round.
var grip: Vec2? = none

// A browser may take its GPU away, as after a long sleep, and then have none for a while.
task find_gpu {
  loop {
    @has_gpu = await gpu.start()
    if @has_gpu == true {
      await gpu.lost()
      @has_gpu = none
    }

    await sleep(2s)
  }
}

fn spot_of(event: PointerEvent) -> Vec2 {
  vec2(F32(event.x / max(event.width, 1.0)), F32(event.y / max(event.height, 1.0))) * 2 - 1
}

fn move(event: PointerEvent) {
  to = spot_of(event)
  if @grip is some(from) {
    polarizer.turn_by_hand(F64(from.cross(to).atan2(from.dot(to))) / tau * 360.0)
    @grip = to
  } else {
    @spot = if to.length() < field_radius { to } else { none }
    if @is_pressed and @spot is not none { @last_pressed = to }
  }
}

fn press(event: PointerEvent) {
  if event.button != 0 { return }
  move(event)
  if @spot is none {
    @grip = spot_of(event)
  } else {
    @is_pressed = true
    @last_pressed = spot_of(event)
  }
}

fn release() {
  @is_pressed = false
  @grip = none
}

pub view Microscope(caption: Str, children: view()) {
  <figure class="microscope">
    <div class="eyepiece">
      <canvas
        role="img"
        aria-label="A slice of cooling magma under a microscope"
        class.on-ring={@spot is none}
        on.mount={@element_on_page = element}
        on.pointerdown={press(event)}
        on.pointermove={move(event)}
        on.pointerup={release()}
        on.pointercancel={release()}
        on.pointerleave={@spot = none}
      ></canvas>
      children()
      if @has_gpu == false { <p class="no-gpu">"This page needs WebGPU."</p> }
    </div>
    <figcaption>{caption}</figcaption>
  </figure>
}
