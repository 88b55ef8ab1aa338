// Draws a frame. It holds all that lives on the GPU, so the world outlasts a GPU that's lost.
import browser
import gpu
import graphics as g
import shading { Camera2d, black }
import ../nerves { Nerves }
import ./body
import ./fibers

pub type Painter { shape: g.Texture }

pub fn Painter.new() -> Painter { Painter { shape: body.bake_shape() } }

pub fn Painter.draw(self, canvas: HTMLCanvasElement, nerves: Nerves, view: Camera2d, time: F32) {
  frame = g.Frame.new(canvas)
  pixel = view.size.y / F32(frame.height)
  frame.render_to_screen(black, (edit pass) => {
    pass.camera = view
    pass.fill(fragment => body.color_at(@shape, fragment.position_2d(), time, pixel))
    pass.draw_quads(
      gpu.Buffer.of(fibers.segments(nerves)),
      :alpha,
      segment => segment.quad(pixel),
      (fragment, segment) => segment.color_at(fragment.position_2d(), pixel),
    )
  })
}
