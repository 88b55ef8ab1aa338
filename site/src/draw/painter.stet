// Draws a frame. It holds all that lives on the GPU, so the world outlasts a GPU that's lost.
import browser
import graphics as g
import shading { Camera2d, black }
import ./body

pub type Painter { shape: g.Texture }

pub fn Painter.new() -> Painter { Painter { shape: body.bake_shape() } }

pub fn Painter.draw(self, canvas: HTMLCanvasElement, view: Camera2d, time: F32) {
  frame = g.Frame.new(canvas)
  pixel = view.size.y / F32(frame.height)
  frame.render_to_screen(black, (edit pass) => {
    pass.camera = view
    pass.fill(fragment => body.color_at(@shape, fragment.position_2d(), time, pixel))
  })
}
