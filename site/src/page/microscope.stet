// The canvas, and the pointer on it.
import browser
import gpu
import shading { Vec2, vec2 }
import ../picture/eyepiece { field_radius }

var element_on_page: HTMLCanvasElement? = none
var has_gpu: Bool? = none

// This is none while there's nothing to draw with.
pub live canvas = if @has_gpu == true { @element_on_page } else { none }

// Where the pointer is in the eyepiece, if it's over the slide.
pub var spot: Vec2? = none
pub var is_pressed = false

// A browser may take its GPU away, as after a long sleep, and then have none for a while.
task find_gpu {
  loop {
    @has_gpu = await gpu.start()
    if @has_gpu == true {
      await gpu.lost()
      @has_gpu = none
    }

    await sleep(2s)
  }
}

fn spot_of(event: PointerEvent) -> Vec2 {
  vec2(F32(event.x / max(event.width, 1.0)), F32(event.y / max(event.height, 1.0))) * 2 - 1
}

fn move(event: PointerEvent) {
  to = spot_of(event)
  @spot = if to.length() < field_radius { to } else { none }
}

fn press(event: PointerEvent) {
  move(event)
  @is_pressed = event.button == 0
}

pub view Microscope() {
  <figure class="microscope">
    <div class="eyepiece">
      <canvas
        role="img"
        aria-label="A slice of cooling magma under a microscope"
        on.mount={@element_on_page = element}
        on.pointerdown={press(event)}
        on.pointermove={move(event)}
        on.pointerup={@is_pressed = false}
        on.pointercancel={@is_pressed = false}
        on.pointerleave={if not event.touch { @spot = none }}
      ></canvas>
      if @has_gpu == false { <p class="no-gpu">"This page needs WebGPU."</p> }
    </div>
    <figcaption>"Press and hold on the melt to cool it."</figcaption>
  </figure>
}
