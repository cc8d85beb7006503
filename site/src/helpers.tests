// Helpers for the tests that open the page.
import shading { Rgb, Vec2, vec2 }
import test_tabs { BoundingBox, BrowserTab, TestColor, css, open_blank_tab, wait }
import ./camera { Camera }
import ./life/staging { run_until }
import ./life/world { World }
import ./rules/kinds { Kind }
import ./session

// ## Opening the page

// Each window is a width and a height, in pixels.
pub const desktop = (1280, 800)
pub const laptop = (1120, 700)
pub const phone = (390, 760)
pub const phone_sideways = (800, 380)

// The sizes in which the panels are tested.
pub const windows = [
  (320, 568), phone, (390, 800), (568, 320), (667, 375), phone_sideways, (844, 390), (740, 900),
  laptop, desktop,
]

// Opens the page, and waits for its first frames. If it's paused, the world hasn't moved yet. The
// GPU is slow, so it's only for tests that look at the picture.
pub fn open_page(
  window: (Int, Int) = desktop,
  is_paused: Bool = false,
  has_gpu: Bool = false,
  has_touch: Bool = false,
) -> BrowserTab {
  tab = open_blank_tab()
  if has_gpu { tab.add_gpu() }
  if has_touch { tab.add_touch_screen() }
  tab.resize(window.0, window.1)
  tab.visit("/")
  if is_paused { tab.press("p") }
  wait(35ms)
  tab
}

// The page's world is the same on every visit, so a test can work out where everything should be.
pub fn opening_world() -> World {
  var world = World(session.seed)
  world.run(session.warm_up_seconds)
  world
}

// ## Tapping the terrace

// A spot in the window. A Vec2 is a point of the world.
pub data Pixel { x: F64, y: F64 }

pub fn Pixel.new(x: Int, y: Int) -> Pixel { Pixel { x: F64(x), y: F64(y) } }

// Where the tab shows a point of the world, as long as nothing has moved its camera.
pub fn pixel_of(tab: BrowserTab, at: Vec2) -> Pixel {
  page = tab.bounding_box(css("html"))
  size = vec2(F32(page.width), F32(page.height))
  view = Camera().view_in(size)
  pixel = (at - view.top_left) / view.size * size
  Pixel { x: F64(pixel.x), y: F64(pixel.y) }
}

pub fn click_at(tab: BrowserTab, pixel: Pixel) {
  tab.point_at(css("canvas"), pixel.x, pixel.y)
  tab.pointer_down()
  tab.pointer_up()
}

pub fn touch_at(tab: BrowserTab, pixel: Pixel) {
  tab.finger_down(css("canvas"), pixel.x, pixel.y)
  tab.finger_up()
}

// Chooses a tool by its button, clicks with it, and waits for that to take effect.
pub fn click_with(tab: BrowserTab, tool: Str, pixel: Pixel) {
  tab.click(tool)
  click_at(tab, pixel)
  wait(35ms)
}

// The same, by finger.
pub fn touch_with(tab: BrowserTab, tool: Str, pixel: Pixel) {
  tab.tap(tool)
  touch_at(tab, pixel)
  wait(35ms)
}

// Clicks with Look, and returns the name on the card that it leaves open.
pub fn look_at(tab: BrowserTab, pixel: Pixel) -> Text? {
  click_with(tab, "Look", pixel)
  tab.texts(css(".portrait h2")).first().map(heading => Text(heading.cut(' ').0))
}

// The pixel that the keyboard is aiming at.
pub fn sight_in(tab: BrowserTab) -> Pixel {
  wait(35ms)
  box = tab.bounding_box(css(".sight"))
  Pixel { x: box.x + box.width / 2.0, y: box.y + box.height / 2.0 }
}

// Presses the arrows until the sight is on a point of the world.
pub fn steer_sight(tab: BrowserTab, to: Vec2) {
  wanted = pixel_of(tab, to)
  for _ in 0..60 {
    Pixel { x, y } = sight_in(tab)
    if (x - wanted.x).abs() > 10.0 {
      tab.press(if x < wanted.x { "right" } else { "left" })
    } else if (y - wanted.y).abs() > 10.0 {
      tab.press(if y < wanted.y { "down" } else { "up" })
    } else {
      return
    }
  }

  panic("the arrows never got there")
}

// ## Reading the picture

pub fn color_at(tab: BrowserTab, at: Vec2) -> TestColor {
  pixel = pixel_of(tab, at)
  tab.color_at(css("canvas"), pixel.x, pixel.y)
}

pub fn is_green(color: TestColor) -> Bool { color.g > color.r + 20 and color.g > color.b + 30 }
pub fn is_shaded_grass(color: TestColor) -> Bool { color.r < color.g < 145 and color.b < color.g }
pub fn is_inky(color: TestColor) -> Bool { color.r < 50 and color.g < 50 and color.b < 60 }
pub fn is_blue(color: TestColor) -> Bool { color.b > color.r + 40 and color.b > color.g }
pub fn is_yellow(color: TestColor) -> Bool { color.r > 190 and color.g > 160 and color.b < 80 }

pub fn is_furry(color: TestColor) -> Bool {
  205 > color.r > color.g + 25 and color.g > color.b + 15
}

pub fn is_sandy(color: TestColor) -> Bool { color.r > color.g > color.b and color.b > 70 }

// Whether a pixel has this color, give or take the light and the shading of a shape.
pub fn shows(tab: BrowserTab, at: Vec2, color: Rgb, slack: F32 = 22) -> Bool {
  (seen, wanted) = (color_at(tab, at), color.to_srgb() * 255)
  F32(seen.r).is_near(wanted.r, slack)
    and F32(seen.g).is_near(wanted.g, slack)
    and F32(seen.b).is_near(wanted.b, slack)
}

// How many of 25 points, spread over a square about `center`, have a certain kind of color.
pub fn count_in(tab: BrowserTab, center: Vec2, radius: F32, matches: fn(TestColor) -> Bool) -> Int {
  var count = 0
  for index in 0..25 {
    offset = vec2(F32(index % 5 - 2), F32(index / 5 - 2)) * (radius / 2)
    if matches(color_at(tab, center + offset)) { count += 1 }
  }

  count
}

// Whether no visitor, or anything that one carries, could be covering a point of the picture.
pub fn is_in_plain_view(world: World, at: Vec2) -> Bool {
  world.visitors.all(
    visitor => (visitor.body.at.x - at.x).abs() > 5 or not -1 < visitor.body.at.y - at.y < 13
  )
}

// ## Letting time pass

// Lets a paused page run for a while, and pauses it again.
pub fn run_for(tab: BrowserTab, time: Duration) {
  tab.press("p")
  wait(time)
  tab.press("p")
  wait(200ms)
}

// Runs a copy of the page's world until something is so, and brings the page to the same moment.
pub fn skip_until(tab: BrowserTab, edit world: World, is_ready: fn(World) -> Bool) {
  start = world.ticker.ticks
  run_until(edit world, 300, is_ready)
  skip(tab, Duration.from_ms((world.ticker.ticks - start) * 1000 / 60))
}

// Lets time pass without drawing it.
pub fn skip(tab: BrowserTab, time: Duration) {
  tab.set_gpu_drawing(false)
  tab.set_frame_rate(12)
  wait(max(time - 100ms, 0ms))
  tab.set_frame_rate(60)
  wait(min(time, 100ms))
  tab.set_gpu_drawing(true)
  wait(20ms)
}

// ## The panels

pub fn encloses(outer: BoundingBox, inner: BoundingBox) -> Bool {
  outer.x <= inner.x
    and inner.x + inner.width <= outer.x + outer.width
    and outer.y <= inner.y
    and inner.y + inner.height <= outer.y + outer.height
}

pub fn fits_in(window: (Int, Int), box: BoundingBox) -> Bool {
  encloses(BoundingBox { x: 0.0, y: 0.0, width: F64(window.0), height: F64(window.1) }, box)
}

pub fn has_scared_a_thief(tab: BrowserTab) -> Bool {
  wait(50ms)
  tab.has_text(css(".news"), "took fright")
}

pub fn open_chart(tab: BrowserTab, kind: Kind) {
  wait(35ms)
  tab.click("{kind.label} chart")
  wait(35ms)
}

// It leaves the chart open.
pub fn start_a_craze(tab: BrowserTab, kind: Kind) {
  open_chart(tab, kind)
  tab.click("Start a craze")
  wait(35ms)
}
