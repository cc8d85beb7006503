// The colors of the ground before any light falls on it: grass, paving and the pond.
import gpu
import graphics { Grid }
import shading { Rgb, Vec2, abs, floor, fract, mix, noise, sin, smoothstep, srgb, vec2 }
import ../life/field { Field }
import ../life/terrace

const grass = srgb(0x86bb58)
const lush_grass = srgb(0x62a654)
const undergrowth = srgb(0x2c6a44)
const dry_grass = srgb(0xb4c068)
const earth = srgb(0xdfbd86)
const daisy = srgb(0xfffbe6)
const flagstone = srgb(0xe0c9a6)
const pink_flagstone = srgb(0xd3ac8e)
const mortar = srgb(0xa98f72)
const water = srgb(0x3aa9b8)
const deep_water = srgb(0x217f9e)

pub fn wear_grid(wear: Field) -> Grid<F32> {
  var grid = Grid.filled(wear.columns, wear.rows, F32(0))
  grid.cells = gpu.Buffer.of(wear.values)
  grid
}

pub fn color_at(at: Vec2, wear: Grid<F32>, time: F32) -> Rgb {
  from_pond = terrace.pond.reach(at)
  if from_pond < 0.9 { return pond(at, from_pond, time) }

  lawn(at, wear_at(at, wear)).mix(paving(at), smoothstep(0.1, -0.1, from_paving(at)))
}

// The grid has a cell for each unit.
fn wear_at(at: Vec2, wear: Grid<F32>) -> F32 {
  wear.sample((at + 0.5) / vec2(F32(wear.width), F32(wear.height)), mix)
    * smoothstep(2, 0, beyond_terrace(at))
}

fn beyond_terrace(at: Vec2) -> F32 {
  half_width = F32(terrace.width) / 2
  max(abs(at.x - half_width) - half_width, at.y - F32(terrace.depth))
}

// About how far a point is from the promenade, the pond's rim, or the road to either gate.
fn from_paving(at: Vec2) -> F32 {
  (west, east) = (terrace.Place.west_gate.at, terrace.Place.east_gate.at)
  roads = min(
    max(at.x - west.x - 3, abs(at.y - west.y) - 4),
    max(east.x - at.x - 3, abs(at.y - east.y) - 4),
  )
  min(min(at.y - terrace.promenade_depth, (terrace.pond.reach(at) - 1.12) * 10), roads)
}

fn lawn(at: Vec2, wear: F32) -> Rgb {
  patches = noise(at * vec2(0.05, 0.09)) * 0.7 + noise(at * vec2(0.25, 0.45)) * 0.3
  blades = noise(at * vec2(3.2, 1.3))
  mown_stripe = smoothstep(-0.2, 0.2, sin((at.x + at.y * 0.6) * 0.42))
  green = grass.mix(lush_grass, smoothstep(0.25, 0.8, patches))
    * (0.9 + blades * 0.14 + mown_stripe * 0.07)

  green
    .mix(daisy, daisies(at) * smoothstep(0.25, 0.1, wear))
    .mix(undergrowth, smoothstep(-3, 8, beyond_terrace(at)))
    .mix(dry_grass, smoothstep(0.08, 0.5, wear) * 0.75)
    .mix(
      earth * (0.92 + noise(at * 2.5) * 0.12),
      smoothstep(0.42, 0.62, wear + (blades - 0.5) * 0.2),
    )
}

// They grow in drifts, with at most one in each square of a grid.
fn daisies(at: Vec2) -> F32 {
  cell = (at * 0.6).map(floor)
  spot = vec2(noise(cell * 5), noise(cell * 11)) * 0.7 + 0.15
  drift = smoothstep(0.64, 0.72, noise(cell * 0.2) * 0.5 + noise(cell * 17) * 0.5)
  smoothstep(0.16, 0.09, ((at * 0.6).map(fract) - spot).length()) * drift
}

fn paving(at: Vec2) -> Rgb {
  row = floor(at.y / 2)
  on_slab = vec2(at.x / 4.4 + row * 0.37, at.y / 2)
  from_joint = (on_slab.map(fract) - 0.5).abs()
  joint = max(smoothstep(0.47, 0.5, from_joint.x), smoothstep(0.43, 0.5, from_joint.y))
  slab = flagstone.mix(pink_flagstone, noise(on_slab.map(floor) * 7))
  slab.mix(mortar, joint * 0.7) * (0.95 + noise(at * 1.5) * 0.08)
}

fn pond(at: Vec2, from_middle: F32, time: F32) -> Rgb {
  ripple = sin(from_middle * 26 - time * 2.2 + noise(at * 0.5) * 4)
  surface = deep_water.mix(water, from_middle) + smoothstep(0.8, 1, ripple) * 0.07

  // The far wall of the basin shows above the water.
  wall = smoothstep(0.88, 0.9, terrace.pond.reach(at - vec2(0, 0.8)))
  surface.mix(mortar * 0.7, wall).mix(flagstone, smoothstep(0.88, 0.9, from_middle))
}
