// Puts the picture together, from the floor up.
import browser
import gpu
import graphics { Frame, RenderPass }
import shading { Camera2d, black, transparent }
import ../life/world { World }
import ./garden
import ./water { Water }

pub fn draw(world: World, camera: Camera2d, canvas: HTMLCanvasElement) {
  var frame = Frame.new(canvas)
  sea = Water {
    time: F32(world.time),
    pixel: camera.size.y / F32(frame.height),
    lagoon_size: world.lagoon.size,
  }

  seabed = frame.render_to_texture(frame.width, frame.height, transparent, (edit pass) => {
    pass.camera = camera
    draw_seabed(edit pass, world, sea)
  })

  frame.render_to_screen(black, (edit pass) => {
    pass.camera = camera
    pass.fill(pixel => {
      at = pixel.position_2d()
      sea.seen_through(pixel.sample(seabed, pixel.uv + sea.sway(at) / camera.size).rgb(), at)
    })
  })
}

fn draw_seabed(edit pass: RenderPass, world: World, sea: Water) {
  pass.fill(pixel => water.sand(pixel.position_2d()))
  pass.draw_quads(
    gpu.Buffer.of(world.lagoon.reefs.map(garden.halo)),
    :alpha,
    halo => halo.quad(),
    (pixel, halo) => halo.color_at(pixel.position_2d()),
  )
  pass.draw_quads(
    gpu.Buffer.of(garden.colonies(world.lagoon.reefs)),
    :alpha,
    colony => colony.quad(),
    (pixel, colony) => colony.color_at(pixel.position_2d(), sea),
  )
}
