// Which part of the world the window shows.
import shading { Camera2d, Vec2, clamp, vec2 }
import ./life/terrace

// The lowest row of the picture, which is in the hedge in front of the terrace.
const bottom: F32 = 79

// The whole terrace fits a wide window. A tall one shows the middle of it.
pub fn view_in(window: Vec2) -> Camera2d {
  aspect = window.x / window.y
  height = clamp((F32(terrace.width) + 8) / aspect, 102, 125)
  size = vec2(height * aspect, height)
  Camera2d { top_left: vec2((F32(terrace.width) - size.x) / 2, bottom - size.y), size }
}
