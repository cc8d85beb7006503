// Which part of the world the window shows. A window's size and the points in it are in pixels.
import shading { Camera2d, Vec2, clamp, vec2 }
import extra/gestures { Motion }
import ./life/terrace

const max_zoom: F32 = 4

// The camera can always reach the whole terrace, and this much of the thicket on each side.
const margin: F32 = 4
const middle = F32(terrace.width) / 2

// The picture is centered on `center`, as far as its edges allow.
pub type Camera { center: Vec2 = vec2(middle, 30), zoom: F32 = 1 }

pub fn Camera.new() -> Camera { Camera {} }

// The whole terrace fits a wide window. A tall one shows a part of it, and can be dragged along.
fn widest_view(window: Vec2) -> Vec2 {
  aspect = window.x / window.y
  vec2(aspect, 1) * clamp((middle + margin) * 2 / aspect, 104, 145)
}

// The lowest row of the picture. The toolbar lies over the hedge, and is taller on a phone.
fn bottom_of(widest: Vec2) -> F32 {
  if widest.x < widest.y * 0.7 { 92 } else { 80 }
}

pub fn Camera.view_in(self, window: Vec2) -> Camera2d {
  widest = widest_view(window)
  (size, bottom) = (widest / @zoom, bottom_of(widest))
  reach = max(widest.x / 2, middle + margin)
  (least, most) = (vec2(middle - reach, bottom - widest.y), vec2(middle + reach, bottom) - size)
  Camera2d { top_left: (@center - size / 2).min(most).max(least), size }
}

pub fn Camera.point_under(self, pixel: Vec2, window: Vec2) -> Vec2 {
  view = @view_in(window)
  view.top_left + pixel / window * view.size
}

// Pans and zooms so that what was under a gesture stays under it, until an edge is reached.
pub fn Camera.follow(edit self, motion: Motion, window: Vec2) {
  pixel = vec2(F32(motion.x), F32(motion.y))
  held = @point_under(pixel - vec2(F32(motion.dx), F32(motion.dy)), window)
  @zoom = clamp(@zoom * F32(motion.scale), 1, max_zoom)
  @center = held + (vec2(0.5, 0.5) - pixel / window) * widest_view(window) / @zoom
}

// The pixel that the keyboard aims at. It leaves the middle of the window only at an edge.
pub fn Camera.sight_in(self, window: Vec2) -> Vec2 {
  view = @view_in(window)
  ((@center - view.top_left) / view.size * window).min(window).max(Vec2.zero())
}

// Moves the sight, or zooms about it. The motion is in the terrace's units, and is finer close up.
pub fn Camera.steer(edit self, motion: Motion, window: Vec2) {
  aim = @point_under(@sight_in(window), window)
  @zoom = clamp(@zoom * F32(motion.scale), 1, max_zoom)
  @center = aim - vec2(F32(motion.dx), F32(motion.dy)) / @zoom
}
