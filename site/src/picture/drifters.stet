// Boats and gulls out at sea, and fireflies at night. The time alone says where each one is.
import shading { modulo, noise, random, saturate, sin, srgb, vec2 }
import ./daylight { Daylight, horizon }
import ./sketch { Sketch, pick }

const hull = srgb(0x6a4434)
const sails = [srgb(0xfff6e4), srgb(0xff8a5c), srgb(0xffd860)]
const feathers = srgb(0xffffff)
const firefly = srgb(0xe8ff80)

pub fn all(day: Daylight) -> List<Sketch> {
  List.filled_by(4, index => boat(index, day.time))
    + List.filled_by(5, index => gull(index, day))
    + [fireflies(day)]
}

// Each one crosses the picture, and starts again once it's out of sight.
fn crossing(index: Int, travelled: F32) -> F32 { modulo(random(index) * 300 + travelled, 300) - 62 }

fn boat(index: Int, time: F32) -> Sketch {
  (nearness, heading) = (F32(index) * 1.3 + 1.5, F32(index % 2 * 2 - 1))
  at = vec2(crossing(index + 3, time * 0.25 * heading), horizon + nearness)
  var sketch = Sketch { at, scale: 0.4 + nearness * 0.1, facing: heading, finish: :flat }
  sketch.origin.y = sin(time * 1.4 + F32(index)) * 0.1
  sketch.slab(vec2(0, 0.3), vec2(2.6, 0.45), hull, taper: 1.4)
  sketch.add(:slab(0.05), vec2(-0.3, 3), vec2(1.7, 2.2), pick(sails, index), tilt: 0.12)
  sketch
}

fn gull(index: Int, day: Daylight) -> Sketch {
  altitude = 2 + random(index + 20) * 11 + sin(day.time * 0.4 + F32(index)) * 1.5
  at = vec2(crossing(index + 40, day.time * (2.5 + F32(index) * 0.25)), horizon + 4 - altitude)
  var sketch = Sketch { at, finish: :flat, opacity: 1 - day.lamps }
  flap = sin(day.time * 5 + F32(index) * 2) * 0.5
  for side in [vec2(-1, 1), vec2(1, 1)] {
    wrist = vec2(0.7, 0.35 + flap * 0.5) * side
    sketch.limb(vec2(0, 0), wrist, 0.17, feathers)
    sketch.limb(wrist, vec2(1.5, flap) * side, 0.15, feathers, taper: 0.4)
  }

  sketch
}

fn fireflies(day: Daylight) -> Sketch {
  var sketch = Sketch { at: vec2(0, 99), finish: :glowing }
  if day.lamps == 0 { return sketch }

  for index in 0..70 {
    drift =
      vec2(noise(vec2(day.time * 0.2, F32(index))), noise(vec2(F32(index), day.time * 0.2))) * 14
    at = vec2(random(index * 2) * 190 - 14, 16 + random(index * 2 + 1) * 70) + drift
    brightness = saturate(sin(day.time * 1.5 + F32(index) * 7) * 1.5) * day.lamps
    sketch.opacity = brightness * 0.12
    sketch.dot(at, 0.6, firefly)
    sketch.opacity = brightness
    sketch.dot(at, 0.2, firefly)
  }

  sketch
}
