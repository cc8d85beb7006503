// The one world that the page shows, and the loop that moves and draws it.
import browser
import gpu
import graphics
import shading { Vec2, vec2 }
import extra/gestures { Motion }
import widgets/toasts
import ./camera { Camera }
import ./controls { Tool }
import ./life/crazes
import ./life/ticker { ticks_per_second }
import ./life/world { World }
import ./panels/plot as plots { Plot }
import ./panels/portrait as portraits { Portrait }
import ./panels/report { Headline, Rate }
import ./picture/aim
import ./picture/scene { Scene }
import ./picture/subject as subjects { Subject }
import ./rules/kinds { Kind }
import ./sound
import ./touches

// A hidden tab gets no frames, and the world doesn't try to make up for them.
const longest_frame_ms = 100.0
const headlines_shown = 4
pub const seed = 1
pub const warm_up_seconds = 75

// What the viewer has done, which waits for the next frame. A tap is at a point of the world.
pub type Order = tap(Tool, Vec2) | start_craze(Kind) | end_craze

pub var has_gpu: Bool? = none
pub var rates: List<Rate> = []
pub var news: List<Headline> = []
pub var craze_notice: Text? = none
pub var portrait: Portrait? = none
pub var plot: Plot? = none
pub var sight = Vec2.zero()
var subject: Subject? = none
var orders: List<Order> = []
var lens = Camera()

pub fn look_away() { @subject = none }

pub fn move_camera(motion: Motion, size: Vec2) { @lens.follow(motion, size) }

pub fn steer_sight(motion: Motion) { @lens.steer(motion, window_size()) }

pub fn tap_sight() { tap(@lens.sight_in(window_size()), window_size()) }

// A key's event doesn't give the canvas's size, but the canvas fills the window.
fn window_size() -> Vec2 {
  (width, height) = Window.size()
  vec2(F32(max(width, 1)), F32(max(height, 1)))
}

pub fn submit(take order: Order) { @orders.push(order) }

// The tap takes effect on the next frame, but a sound has to start in the viewer's own event.
pub fn tap(pixel: Vec2, size: Vec2) {
  submit(:tap(controls.tool, @lens.point_under(pixel, size)))
  if controls.tool == :clap { sound.clap() }
}

// The page opens on a morning that's under way, so that there's something to see at once.
fn opening_world() -> World {
  var world = World(seed)
  for _ in 0..warm_up_seconds * ticks_per_second { step(edit world) }
  world
}

// A browser may take its GPU away, as after a long sleep, and then have none for a while.
task find_gpu {
  loop {
    @has_gpu = await gpu.start()
    if @has_gpu == true {
      await gpu.lost()
      @has_gpu = none
    }

    await sleep(2s)
  }
}

// Nothing is kept on the GPU between frames, so the world outlasts the loss of one.
pub fn play(canvas: HTMLCanvasElement) {
  scene = Scene()
  var world = opening_world()
  var last_frame = await Window.next_frame(), ticks_owed = 0.25
  loop {
    now = await Window.next_frame()
    ticks_owed += min(now - last_frame, longest_frame_ms) / 1000.0
      * F64(ticks_per_second * controls.speed)
    last_frame = now
    for order in taps_first(replace(edit @orders, [])) { carry_out(edit world, order) }
    gather_news(world)  // It doesn't wait for a tick, since the world may be paused.

    while ticks_owed >= 1.0 {
      step(edit world)
      ticks_owed -= 1.0
    }

    update_panels(world)

    if @has_gpu == true {
      graphics.resize_to_display(canvas)
      view = @lens.view_in(vec2(F32(canvas.width), F32(canvas.height)))
      scene.draw(canvas, view, world, @subject?.feet(world))
    }
  }
}

// Within one frame, a craze comes after any tap, so it's the later news.
fn taps_first(waiting: [Order]) -> List<Order> {
  waiting.sorted_by(order => order is not :tap(_, _))
}

expect taps_first([:start_craze(:hat), :end_craze, :tap(:clap, Vec2.zero())])
  == [:tap(:clap, Vec2.zero()), :start_craze(:hat), :end_craze]

fn carry_out(edit world: World, order: Order) {
  match order {
    :tap(:look, at) => @subject = aim.subject_at(world, at)
    :tap(:clap, at) => touches.clap(edit world, at)
    :tap(:stock, at) => if not touches.stock(edit world, at) {
      toasts.show("That stall is full.", duration: 2s)
    }
    :tap(:give(kind), at) => if not touches.give(edit world, at, kind) {
      toasts.show("Nobody near there needs {kind.with_article()}.", duration: 2s)
    }
    :start_craze(kind) => crazes.start(edit world, kind)
    :end_craze => crazes.end(edit world)
  }
}

fn step(edit world: World) {
  world.step()
  gather_news(world)
}

fn gather_news(world: World) {
  for headline in report.headlines(world, @news.first()?.id else 0) {
    @news.insert(0, headline)
    @news.truncate(headlines_shown)
  }
}

// A var is only written when it has changed, so that the page isn't laid out on every frame.
fn update_panels(world: World) {
  rates_now = report.rates(world)
  if rates_now != @rates { @rates = rates_now }
  portrait_now = if @subject is some(who) { Portrait.of(world, who) } else { none }
  if portrait_now != @portrait { @portrait = portrait_now }
  notice_now = report.craze_notice(world)
  if notice_now != @craze_notice { @craze_notice = notice_now }
  plot_now = if controls.sheet is some(:chart(kind)) { Plot.of(world, kind) } else { none }
  if plot_now != @plot { @plot = plot_now }
  sight_now = @lens.sight_in(window_size())
  if sight_now != @sight { @sight = sight_now }
}
