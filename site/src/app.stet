// The page. It moves the world on and draws it at each frame.
import browser
import gpu
import graphics
import ./growth/mix
import ./picture/scene { Scene }
import ./world { World }

var screen: HTMLCanvasElement? = none
var has_gpu: Bool? = none

// A browser may take its GPU away, as after a long sleep, and then have none for a while.
task find_gpu {
  loop {
    @has_gpu = await gpu.start()
    if @has_gpu == true {
      await gpu.lost()
      @has_gpu = none
    }

    await sleep(2s)
  }
}

// The world is a local, since a var's lists would be copied at every frame. It keeps nothing on the
// GPU, so the rock outlasts the loss of one.
task play {
  var world = World(mix.parts_of(:granite), Random.below(1_000_000))
  var last_frame = await Window.next_frame()
  loop {
    now = await Window.next_frame()

    // A hidden tab gets no frames, so the gap is limited.
    world.advance(min((now - last_frame) / 1000.0, 0.25))
    last_frame = now
    if @has_gpu == true and @screen is some(canvas) {
      graphics.resize_to_display(canvas)
      Scene(world.magma).draw(canvas, world.viewing())
    }
  }
}

view Page() {
  <main>
    <canvas
      role="img"
      aria-label="A slice of cooling magma under a microscope"
      on.mount={@screen = element}
    ></canvas>
    if @has_gpu == false { <p>"This page needs WebGPU."</p> }
  </main>
}
