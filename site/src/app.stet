// The page: it finds a GPU, and draws the world on each frame.
import browser
import gpu
import graphics
import shading { vec2 }
import ./anatomy
import ./camera { Camera }
import ./draw/painter { Painter }

var screen: HTMLCanvasElement? = none
var has_gpu: Bool? = none

// A browser may take its GPU away, as after a long sleep, and then have none for a while.
task find_gpu {
  loop {
    @has_gpu = await gpu.start()
    if @has_gpu == true {
      await gpu.lost()
      @has_gpu = none
    }

    await sleep(2s)
  }
}

task play {
  run while @has_gpu == true and @screen is some(canvas)

  (painter, nerves) = (Painter(), anatomy.grow())
  loop {
    now = await Window.next_frame()
    graphics.resize_to_display(canvas)
    window = vec2(F32(max(canvas.client_width, 1)), F32(max(canvas.client_height, 1)))
    painter.draw(canvas, nerves, Camera { window }.view(), F32(now / 1000.0))
  }
}

view Page() {
  <main>
    <canvas
      role="img"
      aria-label="A leaping figure of dark glass."
      on.mount={@screen = element}
    ></canvas>
    if @has_gpu == false { <p>"This page needs WebGPU."</p> }
  </main>
}
