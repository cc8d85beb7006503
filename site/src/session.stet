// The one world that the page shows, and the loop that moves and draws it.
import browser
import graphics
import shading { Vec2, vec2 }
import widgets/toasts
import ./controls { Tool }
import ./lens
import ./life/crazes
import ./life/ticker { ticks_per_second }
import ./life/world { World }
import ./panels/news
import ./panels/plot as plots { Plot }
import ./panels/portrait as portraits { Portrait }
import ./panels/report { Rate }
import ./picture/aim
import ./picture/scene { Scene }
import ./picture/subject as subjects { Subject }
import ./rules/kinds { Kind }
import ./sound
import ./touches
import ./webgpu

// A hidden tab gets no frames, and the world doesn't try to make up for them.
const longest_frame_ms = 100.0

// At 60 frames a second, each one owes about a tick. From a start of 0, the sum would hover at a
// whole number, and the least jitter would give one frame no tick and the next one two.
const head_start = 0.25

pub const seed = 1
pub const warm_up_seconds = 75

// What the viewer has done, which waits for the next frame. A tap is at a point of the world.
pub type Order = tap(Tool, Vec2) | start_craze(Kind) | end_craze

pub var rates: List<Rate> = []
pub var craze_notice: Text? = none
pub var portrait: Portrait? = none
pub var plot: Plot? = none
var subject: Subject? = none
var orders: List<Order> = []

pub fn look_away() { @subject = none }

pub fn submit(take order: Order) { @orders.push(order) }

// The tap takes effect on the next frame, but a sound has to start in the viewer's own event.
pub fn tap(at: Vec2) {
  submit(:tap(controls.tool, at))
  if controls.tool == :clap { sound.clap() }
}

// The page opens on a morning that's under way, so that there's something to see at once.
fn opening_world() -> World {
  var world = World(seed)
  for _ in 0..warm_up_seconds * ticks_per_second { step(edit world) }
  world
}

// Nothing is kept on the GPU between frames, so the world outlasts the loss of one.
pub fn play(canvas: HTMLCanvasElement) {
  scene = Scene()
  var world = opening_world()
  var last_frame = await Window.next_frame(), ticks_owed = head_start
  loop {
    now = await Window.next_frame()
    ticks_owed += min(now - last_frame, longest_frame_ms) / 1000.0
      * F64(ticks_per_second * controls.speed)
    last_frame = now
    for order in taps_first(replace(edit @orders, [])) { carry_out(edit world, order) }
    news.gather(world)  // It doesn't wait for a tick, since the world may be paused.

    while ticks_owed >= 1.0 {
      step(edit world)
      ticks_owed -= 1.0
    }

    update_panels(world)

    if webgpu.has_gpu == true {
      graphics.resize_to_display(canvas)
      view = lens.view_in(vec2(F32(canvas.width), F32(canvas.height)))
      scene.draw(canvas, view, world, @subject?.feet(world))
    }
  }
}

// Within one frame, a craze comes after any tap, so it's the later news.
fn taps_first(waiting: [Order]) -> List<Order> {
  waiting.sorted_by(order => order is not :tap(_, _))
}

expect taps_first([:start_craze(:hat), :end_craze, :tap(:clap, Vec2.zero())])
  == [:tap(:clap, Vec2.zero()), :start_craze(:hat), :end_craze]

fn carry_out(edit world: World, order: Order) {
  match order {
    :tap(:look, at) => @subject = aim.subject_at(world, at)
    :tap(:clap, at) => touches.clap(edit world, at)
    :tap(:stock, at) => if not touches.stock(edit world, at) {
      toasts.show("That stall is full.", duration: 2s)
    }
    :tap(:give(kind), at) => if not touches.give(edit world, at, kind) {
      toasts.show("Nobody near there needs {kind.with_article()}.", duration: 2s)
    }
    :start_craze(kind) => crazes.start(edit world, kind)
    :end_craze => crazes.end(edit world)
  }
}

fn step(edit world: World) {
  world.step()
  news.gather(world)
}

// A var is only written when it has changed, so that the page isn't laid out on every frame.
fn update_panels(world: World) {
  rates_now = report.rates(world)
  if rates_now != @rates { @rates = rates_now }
  portrait_now = if @subject is some(who) { Portrait.of(world, who) } else { none }
  if portrait_now != @portrait { @portrait = portrait_now }
  notice_now = report.craze_notice(world)
  if notice_now != @craze_notice { @craze_notice = notice_now }
  plot_now = if controls.sheet is some(:chart(kind)) { Plot.of(world, kind) } else { none }
  if plot_now != @plot { @plot = plot_now }
}
