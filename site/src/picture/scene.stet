// Draws one frame: first the shadows, then the ground under them, and then all that stands on it.
import browser
import gpu
import graphics { Frame, Texture }
import shading { Camera2d, Rgb, Vec2, black, noise, rgb, rgba, smoothstep, transparent, vec2 }
import ./daylight { Daylight }
import ./ground
import ./plants
import ./shape { Shape }
import ./sketch { Sketch }
import ./sky

// Shade is lit by the sky alone, which makes it bluer as well as darker.
const shade = rgb(0.46, 0.56, 0.72)

// The scenery never changes, so it's sketched once.
pub type Scene { scenery: List<Sketch> }

pub fn Scene.new() -> Scene { Scene { scenery: plants.all() } }

pub fn Scene.draw(self, canvas: HTMLCanvasElement, view: Camera2d, seconds: F64) {
  day = Daylight(seconds)
  shapes = gpu.Buffer.of(sketch.far_to_near(@scenery))
  var frame = Frame.new(canvas)
  shadows = draw_shadows(edit frame, view, shapes, day)
  pixel_size = view.size.y / F32(frame.height)

  frame.render_to_screen(black, (edit pass) => {
    pass.camera = view
    pass.fill(pixel => {
      at = pixel.position_2d()
      if at.y < 0 { return sky.color_at(at, day) }
      shadow = max(shadows.sample(pixel.uv).r, cloud_shadow(at, day)) * day.shadow_strength
      ground.color_at(at, day.time) * day.light.mix(day.light * shade, shadow)
    })

    pass.draw_quads(
      shapes,
      :alpha,
      shape => shape.quad(day.time),
      (pixel, shape) => shape.color_at(pixel, day.light, pixel_size),
    )
  })
}

// Shadows are drawn at half the size, which softens them. Where two overlap, it's no darker.
fn draw_shadows(
  edit frame: Frame,
  view: Camera2d,
  shapes: gpu.Buffer<Shape>,
  day: Daylight,
) -> Texture {
  frame.render_to_texture(
    frame.width.ceil_div(2),
    frame.height.ceil_div(2),
    transparent,
    (edit pass) => {
      pass.camera = view
      pass.draw_quads(
        shapes,
        :max,
        shape => shape.shadow_quad(day.time, day.slant),
        (pixel, shape) => rgba(shape.shadow_at(pixel), 0, 0, 1),
      )
    },
  )
}

fn cloud_shadow(at: Vec2, day: Daylight) -> F32 {
  smoothstep(0.6, 0.85, noise(vec2(at.x * 0.018 - day.time * 0.025, at.y * 0.035))) * 0.35
}
