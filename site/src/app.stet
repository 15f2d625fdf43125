// The page: it steps the world 60 times a second, and draws it on each frame.
import browser
import gpu
import graphics
import ./rules/day
import ./scene/picture
import ./world { World }

const step_ms = 1000.0 / day.steps_per_second

var screen: HTMLCanvasElement? = none
var has_gpu: Bool? = none

// A browser may take its GPU away, as after a long sleep, and then have none for a while.
task find_gpu {
  loop {
    @has_gpu = await gpu.start()
    if @has_gpu == true {
      await gpu.lost()
      @has_gpu = none
    }

    await sleep(2s)
  }
}

// The world keeps nothing on the GPU, so if that's lost, the castle just waits for the next one.
task play {
  run while @screen is some(canvas)

  var world = World()
  var last_frame = await Window.next_frame(), unspent = step_ms / 4.0
  loop {
    now = await Window.next_frame()

    // A hidden tab gets no frames, and a slow machine can't catch up, so the gap is limited.
    unspent = min(unspent + now - last_frame, 3.25 * step_ms)
    last_frame = now
    if @has_gpu != true { continue }

    while unspent >= step_ms {
      world.step()
      unspent -= step_ms
    }

    graphics.resize_to_display(canvas, most_pixels: 2_500_000)
    picture.draw(world, canvas)
  }
}

view Page() {
  <main>
    <canvas
      role="img"
      aria-label="A sandcastle on a beach, seen from the side"
      on.mount={@screen = element}
    ></canvas>
    if @has_gpu == false {
      <p class="notice">"This page needs a browser that has WebGPU."</p>
    }
  </main>
}
