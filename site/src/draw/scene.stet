// Puts the picture together, from the floor up.
import browser
import gpu
import graphics { Frame, RenderPass }
import shading { Camera2d, black, transparent }
import ../life/story { Route }
import ../life/world { World }
import ./cursor { Cursor }
import ./figure { Figure }
import ./garden
import ./hoop { Hoop }
import ./mark { Mark }
import ./scenery
import ./shoal
import ./signs
import ./water { Water }

pub fn draw(
  world: World,
  cursor: Cursor,
  routes: List<Route>?,
  camera: Camera2d,
  canvas: HTMLCanvasElement,
) {
  var frame = Frame.new(canvas)
  sea = Water.new(world.time, camera.size.y / F32(frame.height), world.lagoon.size)

  figures = gpu.Buffer.of(shoal.back_to_front(world).map(((_, one)) => one))
  seabed = frame.render_to_texture(frame.width, frame.height, transparent, (edit pass) => {
    pass.camera = camera
    draw_seabed(edit pass, world, sea)
    pass.draw_quads(
      figures,
      :alpha,
      one => one.shadow_quad(),
      (pixel, one) => one.shadow_at(pixel.uv),
    )
  })

  frame.render_to_screen(black, (edit pass) => {
    pass.camera = camera
    pass.fill(pixel => {
      at = pixel.position_2d()
      sea.seen_through(pixel.sample(seabed, pixel.uv + sea.sway(at) / camera.size).rgb(), at)
    })

    draw_marks(edit pass, signs.under_fish(world, routes: routes) + cursor.marks(world), sea)
    draw_fish(edit pass, figures, sea)
    draw_marks(edit pass, signs.over_fish(world), sea)
    pass.draw_quads(
      gpu.Buffer.of([Hoop.of(world.net)]),
      :alpha,
      hoop => hoop.quad(),
      (pixel, hoop) => hoop.color_at(pixel.position_2d(), sea),
    )
  })
}

fn draw_seabed(edit pass: RenderPass, world: World, sea: Water) {
  pass.fill(pixel => water.sand(pixel.position_2d()))
  pass.draw_quads(
    gpu.Buffer.of(world.lagoon.reefs.map(garden.halo)),
    :alpha,
    halo => halo.quad(),
    (pixel, halo) => halo.color_at(pixel.position_2d(), sea),
  )
  pass.draw_quads(
    gpu.Buffer.of(scenery.seagrass(world.lagoon)),
    :alpha,
    tuft => tuft.quad(),
    (pixel, tuft) => tuft.color_at(pixel.position_2d(), sea),
  )
  pass.draw_quads(
    gpu.Buffer.of(scenery.strays(world.lagoon) + garden.colonies(world.lagoon.reefs)),
    :alpha,
    colony => colony.quad(),
    (pixel, colony) => colony.color_at(pixel.position_2d(), sea),
  )
  pass.draw_quads(
    gpu.Buffer.of([scenery.manta(world.lagoon, sea.time)]),
    :alpha,
    quad => quad,
    (pixel, _) => scenery.manta_shadow(pixel.uv, sea.time),
  )
}

fn draw_fish(edit pass: RenderPass, figures: gpu.Buffer<Figure>, sea: Water) {
  pass.draw_quads(
    figures,
    :alpha,
    one => one.aura_quad(),
    (pixel, one) => one.aura_at(pixel.position_2d(), sea),
  )
  pass.draw_quads(figures, :alpha, one => one.quad(), (pixel, one) => one.color_at(pixel.uv, sea))
}

fn draw_marks(edit pass: RenderPass, marks: [Mark], sea: Water) {
  pass.draw_quads(
    gpu.Buffer.of(marks),
    :alpha,
    one => one.quad,
    (pixel, one) => one.color_at(pixel.uv, sea),
  )
}
