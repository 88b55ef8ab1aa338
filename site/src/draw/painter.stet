// Draws a frame. It holds all that lives on the GPU, so the world outlasts a GPU that's lost.
import browser
import gpu
import graphics as g
import shading { Camera2d, black, transparent }
import ../course { Lesson }
import ../ticks { ticks_per_second }
import ../world { World }
import ./beacon
import ./bloom
import ./body
import ./fibers
import ./flush
import ./junctions
import ./lights { Glow, Ring }
import ./pulses
import ./scarf { Scarf }
import ./sparks
import ./touches { Clearing }
import ./twigs { Twig }
import ./watching
import ./weather

pub type Painter { shape: g.Texture, cortex: List<Twig>, tuft: List<Twig> }

pub fn Painter.new() -> Painter {
  Painter { shape: body.bake_shape(), cortex: twigs.cortex(), tuft: twigs.tuft() }
}

pub fn Painter.draw(
  self,
  canvas: HTMLCanvasElement,
  world: World,
  view: Camera2d,
  lesson: Lesson?,
  clearing: Clearing?,
) {
  var frame = g.Frame.new(canvas)
  pixel = view.size.y / F32(frame.height)
  scene = frame.render_to_texture(frame.width, frame.height, transparent, (edit pass) => {
    pass.camera = view
    @draw_figure(edit pass, world, pixel)
    @draw_brain(edit pass, world, pixel)
    draw_nerves(edit pass, world, pixel)
    draw_lights(edit pass, world, lesson, clearing, pixel)
  })

  halo = bloom.spread(edit frame, scene)
  frame.render_to_screen(black, (edit pass) => pass.fill(at => bloom.develop(at, scene, halo)))
}

// `pixel` is the width of one pixel in the world's units, here and throughout the drawing.
fn Painter.draw_figure(self, edit pass: g.RenderPass, world: World, pixel: F32) {
  time = F32(world.now()) / ticks_per_second
  wave = gpu.Buffer.of(flush.rings(world.record, world.now()))
  pass.fill(fragment => {
    at = fragment.position_2d()
    body.color_at(@shape, at, time, flush.color_at(wave.items(), at), pixel)
  })

  pass.draw_quads(
    gpu.Buffer.of(twigs.tufts(@tuft, world.nerves)),
    :add,
    twig => twig.quad(pixel),
    (at, twig) => twig.color_at(at.position_2d(), pixel) * body.coverage(@shape, at.position_2d()),
  )
}

fn Painter.draw_brain(self, edit pass: g.RenderPass, world: World, pixel: F32) {
  counts = scarf.rows(world.record, world.now())
  var glows = List<Glow>()
  twigs.add_cortex(edit glows, @cortex, Scarf(world.now()), counts)
  draw_glows(edit pass, glows, pixel)

  rows = gpu.Buffer.of(counts)
  pass.draw_quads(
    gpu.Buffer.of([Scarf(world.now())]),
    :add,
    _ => scarf.quad(),
    (at, cloth) => cloth.color_at(rows.items(), at.position_2d(), pixel),
  )
}

fn draw_nerves(edit pass: g.RenderPass, world: World, pixel: F32) {
  pass.draw_quads(
    gpu.Buffer.of(fibers.segments(world.nerves, world.watch.stragglers(world.nerves))),
    :alpha,
    segment => segment.quad(pixel),
    (at, segment) => segment.color_at(at.position_2d(), pixel),
  )
  pass.draw_quads(
    gpu.Buffer.of(junctions.dials(world.nerves)),
    :alpha,
    dial => dial.quad(pixel),
    (at, dial) => dial.color_at(at.position_2d(), pixel),
  )
}

fn draw_lights(
  edit pass: g.RenderPass,
  world: World,
  lesson: Lesson?,
  clearing: Clearing?,
  pixel: F32,
) {
  var glows = List<Glow>(), rings = List<Ring>()
  pulses.add_glows(edit glows, world.nerves)
  for dial in junctions.dials(world.nerves) { dial.add_lights(edit glows, edit rings) }
  touches.add_ripples(edit glows, edit rings, world)
  touches.add_tool(edit glows, edit rings, world)
  watching.add_lights(edit glows, edit rings, world)
  if world.tool is :fiber | :blocker { touches.add_edges(edit glows, pass.camera, clearing, pixel) }
  if lesson is some(marked) { beacon.add_rings(edit rings, marked, world.now()) }
  weather.add_glows(edit glows, world.rain, world.now())
  sparks.add_from_fibers(edit glows, world.nerves)
  sparks.add_from_brain(edit glows, world.record, world.now())
  draw_glows(edit pass, glows, pixel)
  pass.draw_quads(
    gpu.Buffer.of(rings),
    :add,
    ring => ring.quad(pixel),
    (at, ring) => ring.color_at(at.position_2d(), pixel),
  )
}

fn draw_glows(edit pass: g.RenderPass, glows: [Glow], pixel: F32) {
  pass.draw_quads(
    gpu.Buffer.of(glows),
    :add,
    glow => glow.quad(pixel),
    (at, glow) => glow.color_at(at.position_2d(), pixel),
  )
}
