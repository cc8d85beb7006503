// Everything that stands on the terrace is a heap of simple shapes, which one shader cuts out.
import graphics { Fragment }
import shading { Quad, Rgb, Rgba, Vec2, abs, mix, saturate, sin, smoothstep, vec2 }

// A limb is a stroke with round ends, and `taper` is the width of its far end over that of its near
// one. For a slab, that's the top's over the bottom's. A bush is an oval with a scalloped edge.
// A star has four points, and is as wide as it's tall.
pub type Form =
  | oval
  | dome
  | crescent
  | bush
  | star
  | limb(taper: F32)
  | slab(taper: F32)
  | ring(thickness: F32)

// Solid shapes cast shadows, and outlined ones are solid with a dark edge. Flat ones lie on the
// ground or on another shape, and glowing ones look the same by night as by day. Inked ones
// glow and have an edge.
pub type Finish = outlined | solid | flat | glowing | inked

// `along` and `up` are the shape's own axes, and `half` is how far it reaches on each. `foot` is
// the y of the ground beneath it, and `sway` is how far the wind moves it.
pub data Shape {
  form: Form,
  finish: Finish,
  center: Vec2,
  along: Vec2,
  up: Vec2,
  half: Vec2,
  color: Rgba,
  foot: F32,
  sway: F32,
}

// A quad is this much larger than its shape, which leaves room for a smooth edge.
const margin: F32 = 0.25

pub fn Shape.quad(self, time: F32) -> Quad {
  gust = sin(time * 1.1 + @center.x * 0.09) + sin(time * 2.3 + @center.y * 0.8 + @center.x) * 0.4
  Quad {
    center: @center + vec2(gust * @sway, 0),
    across: @along * (@half.x + margin),
    down: @up * -(@half.y + margin),
  }
}

// The same quad, laid along the ground.
pub fn Shape.shadow_quad(self, time: F32, slant: Vec2) -> Quad {
  upright = @quad(time)
  size: F32 = if @finish is :outlined | :solid { 1 } else { 0 }
  Quad {
    center: vec2(upright.center.x, @foot) + slant * (@foot - upright.center.y),
    across: (vec2(upright.across.x, 0) - slant * upright.across.y) * size,
    down: (vec2(upright.down.x, 0) - slant * upright.down.y) * size,
  }
}

fn Shape.own_point(self, pixel: Fragment) -> Vec2 {
  (pixel.uv * 2 - 1) * (@half + margin) * vec2(1, -1)
}

pub fn Shape.shadow_at(self, pixel: Fragment) -> F32 {
  smoothstep(margin, -margin, @distance(@own_point(pixel))) * @color.a
}

pub fn Shape.color_at(self, pixel: Fragment, light: Rgb, pixel_size: F32) -> Rgba {
  point = @own_point(pixel)
  outside = @distance(point)
  blur = min(pixel_size * 0.7, margin)
  alpha = smoothstep(blur, -blur, outside) * @color.a
  edge = if @finish is :outlined | :inked {
    smoothstep(-0.12 - blur, -0.12 + blur, outside)
  } else {
    0
  }

  color = @color.rgb() * (1 - edge * 0.55)
  if @finish is :glowing | :inked { return color.with_alpha(alpha) }

  lowness = (@along.y * point.x + @up.y * point.y) / (max(@half.x, @half.y) + margin)
  roundness = if @finish == :flat { 1 } else { 1 - lowness * 0.2 }
  (color * light * roundness).with_alpha(alpha)
}

// Whether it's drawn at a point of the picture, in still air.
pub fn Shape.covers(self, at: Vec2) -> Bool {
  offset = at - @center
  @distance(vec2(offset.dot(@along), offset.dot(@up))) <= 0
}

// About how far a point is outside the shape. It's negative inside.
fn Shape.distance(self, point: Vec2) -> F32 {
  match @form {
    :oval => from_oval(point, @half)
    :dome => max(from_oval(point + vec2(0, @half.y), @half * vec2(1, 2)), -point.y - @half.y)
    :crescent => from_crescent(point, @half)
    :bush =>
      from_oval(point, @half) + (1 - abs(sin(point.y.atan2(point.x + 1e-4) * 5))) * @half.y * 0.14
    :star => from_star(point, @half.x)
    :limb(taper) => from_limb(point, @half, taper)
    :slab(taper) => from_slab(point, @half, taper)
    :ring(thickness) => abs(from_oval(point, @half) + thickness / 2) - thickness / 2
  }
}

fn from_oval(point: Vec2, radii: Vec2) -> F32 {
  reach = (point / radii).length()
  if reach < 0.01 { return -min(radii.x, radii.y) }
  reach * (reach - 1) / (point / (radii * radii)).length()
}

// The horns point up, like a banana's.
fn from_crescent(point: Vec2, half: Vec2) -> F32 {
  bowl = from_oval(point - vec2(0, half.y), half * vec2(1, 2))
  hollow = from_oval(point - vec2(0, half.y * 1.3), half * vec2(0.85, 0.95))
  max(max(bowl, -hollow), point.y - half.y)
}

// It's two thin diamonds, one across the other.
fn from_star(point: Vec2, radius: F32) -> F32 {
  (far, near) = (max(abs(point.x), abs(point.y)), min(abs(point.x), abs(point.y)))
  (far - radius) * 0.35 + near * 0.94
}

fn from_limb(point: Vec2, half: Vec2, taper: F32) -> F32 {
  end = max(half.x - half.y, 0.001)
  progress = saturate((point.x + end) / (end * 2))
  (point - vec2(mix(-end, end, progress), 0)).length() - half.y * mix(1, taper, progress)
}

fn from_slab(point: Vec2, half: Vec2, taper: F32) -> F32 {
  rounding = min(min(half.x, half.y) * 0.5, 0.6)
  half_width = half.x * mix(1, taper, saturate(point.y / half.y * 0.5 + 0.5)) / max(taper, 1)
  corner = point.abs() - vec2(half_width, half.y) + rounding
  corner.max(Vec2.zero()).length() + min(max(corner.x, corner.y), 0) - rounding
}
