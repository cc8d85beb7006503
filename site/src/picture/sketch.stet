// A Sketch collects the shapes of one figure, from back to front. In a sketch, the figure stands at
// (0, 0) and faces along x, and y runs up.
import shading { Rgb, Vec2, direction, random, vec2 }
import ./shape { Finish, Form, Shape }

// `at` is where the figure stands on the terrace, and `facing` is 1 for east or -1 for west. To
// draw a part about its own middle, move `origin` there. The fields apply to what's drawn next.
pub data Sketch {
  at: Vec2,
  scale: F32 = 1,
  facing: F32 = 1,
  origin: Vec2 = Vec2.zero(),
  opacity: F32 = 1,
  finish: Finish = :outlined,
  sway: F32 = 0,
  shapes: List<Shape> = [],
}

// `tilt` turns the shape counterclockwise, in radians.
pub fn Sketch.add(edit self, form: Form, center: Vec2, half: Vec2, color: Rgb, tilt: F32 = 0) {
  @place(form, center, half, color, if tilt == 0 { vec2(1, 0) } else { direction(tilt) })
}

pub fn Sketch.oval(edit self, center: Vec2, half: Vec2, color: Rgb, tilt: F32 = 0) {
  @add(:oval, center, half, color, tilt)
}

pub fn Sketch.dot(edit self, center: Vec2, radius: F32, color: Rgb) {
  @add(:oval, center, vec2(radius, radius), color)
}

// An oval that's painted on another shape, so it has no edge or shadow of its own.
pub fn Sketch.paint(edit self, center: Vec2, half: Vec2, color: Rgb) {
  finish = @finish
  @finish = if finish is :glowing | :inked { :glowing } else { :flat }
  @oval(center, half, color)
  @finish = finish
}

pub fn Sketch.slab(edit self, center: Vec2, half: Vec2, color: Rgb, taper: F32 = 1) {
  @add(:slab(taper), center, half, color)
}

pub fn Sketch.limb(edit self, from: Vec2, to: Vec2, radius: F32, color: Rgb, taper: F32 = 1) {
  half = vec2((to - from).length() / 2 + radius, radius)
  @place(:limb(taper), from.mix(to, 0.5), half, color, (to - from).normalize() else vec2(1, 0))
}

fn Sketch.place(edit self, form: Form, center: Vec2, half: Vec2, color: Rgb, along: Vec2) {
  flip = vec2(@facing, -1)
  @shapes.push(Shape {
    form,
    finish: @finish,
    center: @at + (@origin + center) * flip * @scale,
    along: along * flip,
    up: vec2(-along.y, along.x) * flip,
    half: half * @scale,
    color: color.with_alpha(@opacity),
    foot: @at.y,
    sway: @sway,
  })
}

// The sketches' indexes, in the order that they're drawn. Those that are nearer the viewer cover
// those behind them.
pub fn drawing_order(sketches: [Sketch]) -> List<Int> {
  List.filled_by(sketches.size, index => index).sorted_by(index => sketches[index].at.y)
}

pub fn far_to_near(sketches: [Sketch]) -> List<Shape> {
  var shapes = List<Shape>()
  for index in drawing_order(sketches) { shapes.extend(sketches[index].shapes) }
  shapes
}

// A point of the unit disc, which is always the same for the same seed.
pub fn scatter(seed: Int) -> Vec2 {
  direction(random(seed * 2) * 44) * random(seed * 2 + 1).sqrt()
}

pub fn pick(colors: [Rgb], seed: Int) -> Rgb {
  colors[(random(seed) * F32(colors.size)).to_int_clamped(0, colors.size - 1)]
}
