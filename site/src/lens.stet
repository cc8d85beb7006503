// The one camera that the page looks through, and the sight that the keyboard aims with.
import shading { Camera2d, Vec2 }
import extra/gestures { Motion }
import ./camera as cameras { Camera }
import ./viewport

var camera = Camera()

// A key's event doesn't give the canvas's size, but the canvas fills the window.
pub live sight = @camera.sight_in(viewport.size)

pub fn steer_sight(motion: Motion) { @camera.steer(motion, viewport.size) }
pub fn follow(motion: Motion, size: Vec2) { @camera.follow(motion, size) }

pub fn view_in(size: Vec2) -> Camera2d { @camera.view_in(size) }
pub fn point_under(pixel: Vec2, size: Vec2) -> Vec2 { @camera.point_under(pixel, size) }
pub fn point_in_sight() -> Vec2 { point_under(@sight, viewport.size) }
