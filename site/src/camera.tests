test "a common window shows the whole terrace" {
  view = Camera().view_in(each(vec2(1280, 800), vec2(1920, 950), vec2(1024, 740)))
  corner = view.top_left + view.size
  expect view.top_left.x < 0 and view.top_left.y < -20 and corner.x > 176 and corner.y > 68
}

test "zooming keeps the point under the pointer where it is" {
  (window, pixel) = (vec2(1280, 800), vec2(300, 500))
  var camera = Camera()
  before = camera.point_under(pixel, window)
  camera.follow(Motion { x: 300.0, y: 500.0, scale: 2.0 }, window)
  expect terrace.distance(camera.point_under(pixel, window), before) < 0.01
  expect camera.view_in(window).size.x.is_near(92, 0.01)
}

test "a phone can be dragged to either gate, and no farther" {
  window = vec2(390, 800)
  var camera = Camera()
  camera.follow(Motion { x: 0.0, y: 0.0, dx: 5000.0, dy: 5000.0 }, window)
  expect camera.point_under(vec2(0, 0), window) == vec2(-4, -53)
  camera.follow(Motion { x: 0.0, y: 0.0, dx: -5000.0 }, window)
  expect camera.point_under(window, window).x.is_near(180, 0.01)
}

// Presses arrows until the sight is there. Each press has to bring it closer.
fn steer_to(edit camera: Camera, goal: Vec2, window: Vec2) {
  var last_gap: F32 = 1e9
  loop {
    sight = camera.sight_in(window)
    expect 0 <= sight.x <= window.x and 0 <= sight.y <= window.y
    miss = camera.point_under(sight, window) - goal
    if miss.length() < 2.5 { return }
    expect miss.length() < last_gap - 0.1
    last_gap = miss.length()

    step = if miss.x.abs() > miss.y.abs() { vec2(miss.x, 0) } else { vec2(0, miss.y) }
    arrow = step.normalize_or_zero() * 3
    camera.steer(Motion { x: 0.0, y: 0.0, dx: F64(arrow.x), dy: F64(arrow.y) }, window)
  }
}

type Length = Int where 200 <= it <= 4000

test "the sight can be steered to any spot, in any window, and never leaves the picture" (
  width: Length,
  height: Length,
  x: u8,
  y: u8,
  gestures: List<(i8, i8, Bool)>,
) {
  (window, goal) = (vec2(F32(width), F32(height)), vec2(F32(x % 177), F32(y % 69)))
  var camera = Camera()
  for (dx, dy, is_closer) in gestures {
    scale = if is_closer { 1.5 } else { 0.8 }
    camera.follow(Motion { x: 0.0, y: 0.0, dx: F64(dx) * 9.0, dy: F64(dy) * 9.0, scale }, window)
  }

  steer_to(edit camera, goal, window)
}

test "the sight comes back from far out in the thicket of a very wide window" {
  window = vec2(3214, 200)
  var camera = Camera()
  camera.follow(Motion { x: 0.0, y: 0.0, scale: 4.0 }, window)
  steer_to(edit camera, vec2(0, 36), window)
}
