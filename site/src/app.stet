// The page: it finds a GPU, passes on the pointer, and moves and draws the world on each frame.
import browser
import gpu
import graphics
import ./controls { Toolbar }
import ./crosshair { Crosshair }
import ./draw/painter { Painter }
import ./guide { Guide }
import ./labels { LaneLabels, Readout }
import ./panel { WatchPanel }
import ./session

var screen: HTMLCanvasElement? = none
var has_gpu: Bool? = none

// A browser may take its GPU away, as after a long sleep, and then have none for a while.
task find_gpu {
  loop {
    @has_gpu = await gpu.start()
    if @has_gpu == true {
      await gpu.lost()
      @has_gpu = none

      // The crosshair goes with the GPU, and won't hear its key being let go.
      session.leave_crosshair()
    }

    await sleep(2s)
  }
}

task play {
  run while @has_gpu == true and @screen is some(canvas)

  painter = Painter()
  var last_frame = await Window.next_frame()
  loop {
    now = await Window.next_frame()
    graphics.resize_to_display(canvas)
    session.resize(canvas.client_width, canvas.client_height)
    session.advance((now - last_frame) / 1000.0)
    last_frame = now
    painter.draw(canvas, session.world, session.camera.view(), session.beacon, guide.clearing())
  }
}

view Page() {
  <main on.keydown={controls.press_key(event)}>
    <canvas
      role="img"
      aria-label="A leaping figure of dark glass, whose nerves carry pulses of light to its brain. Tap it to bump it, or drag to rub it."
      on.mount={@screen = element}
      on.pointerdown={session.press(event)}
      on.pointermove={session.move(event)}
      on.pointerup={session.release(event)}
      on.pointercancel={session.leave(event)}
      on.pointerleave={session.leave(event)}
      on.wheel.prevent={session.turn_wheel(event)}
      on.contextmenu={event.prevent_default()}
    ></canvas>
    if @has_gpu == true {
      <LaneLabels/>
      <Crosshair/>
      <WatchPanel/>
      <Guide/>
      <Toolbar/>
      <Readout/>
    }
    if @has_gpu == false { <p class="no-gpu">"This page needs WebGPU."</p> }
  </main>
}
