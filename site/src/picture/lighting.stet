// The light map is a picture of the view, with shadow in its red channel and lamplight in its
// green.
import gpu
import graphics { Frame, Texture }
import shading { Camera2d, Quad, Rgb, Rgba, Vec2, noise, rgb, rgba, smoothstep, transparent, vec2 }
import ./daylight { Daylight }
import ./shape { Shape }
import ./stonework

// Shade is lit by the sky alone, which makes it bluer as well as darker.
const shade = rgb(0.46, 0.56, 0.72)
const lamplight = rgb(1.0, 0.52, 0.2)

// The map is half the frame's size, which softens the shadows. Where two overlap, it's no darker.
pub fn draw_map(
  edit frame: Frame,
  view: Camera2d,
  shapes: gpu.Buffer<Shape>,
  day: Daylight,
) -> Texture {
  (width, height) = (frame.width.ceil_div(2), frame.height.ceil_div(2))
  frame.render_to_texture(width, height, transparent, (edit pass) => {
    pass.camera = view
    pass.draw_quads(
      shapes,
      :max,
      shape => shape.shadow_quad(day.time, day.slant),
      (pixel, shape) => rgba(shape.shadow_at(pixel), 0, 0, 0),
    )
    pass.draw_quads(
      gpu.Buffer.of(stonework.lanterns),
      :sum,
      post => Quad.rectangle(post + vec2(1, -1), vec2(60, 42), 0),
      (pixel, _) => rgba(0, smoothstep(0.5, -0.05, (pixel.uv - 0.5).length()).powi(2), 0, 0),
    )
  })
}

pub fn on_figure(texel: Rgba, day: Daylight) -> Rgb {
  day.light * (1 + day.night * 0.5) + lamplight * (texel.g * day.lamps * 0.8)
}

pub fn on_ground(texel: Rgba, at: Vec2, day: Daylight) -> Rgb {
  shadow = max(texel.r, cloud_shadow(at, day)) * day.shadow_strength
  day.light.mix(day.light * shade, shadow) + lamplight * (texel.g * day.lamps * 0.7)
}

fn cloud_shadow(at: Vec2, day: Daylight) -> F32 {
  smoothstep(0.6, 0.85, noise(vec2(at.x * 0.018 - day.time * 0.025, at.y * 0.035))) * 0.35
}
