// The time of day, and the light that it gives. Everything on the terrace is lit by it.
import math { pi }
import shading { Rgb, Vec2, cos, fract, rgb, sin, smoothstep, srgb, vec2 }

pub const horizon: F32 = -12
const day_seconds = 300.0

// The sun is up for this much of the day, so that the night is only a short change of scene.
const sunny_share: F32 = 0.78

// `time` is for things that sway and drift. At night, `sun_at` is where the moon is. `slant` is
// where the shadow falls of a point that's one unit above the ground.
pub data Daylight {
  time: F32,
  night: F32,
  lamps: F32,
  light: Rgb,
  high_sky: Rgb,
  low_sky: Rgb,
  sun_at: Vec2,
  slant: Vec2,
  shadow_strength: F32,
}

pub fn Daylight.new(seconds: F64) -> Daylight {
  hour = F32((seconds / day_seconds - 0.035).floor_mod(1.0))
  is_day = hour < sunny_share
  angle = pi * (if is_day { hour / sunny_share } else { (hour - sunny_share) / (1 - sunny_share) })
  height = sin(angle)
  noon = if is_day { smoothstep(0.1, 0.6, height) } else { 0 }
  night = if is_day {
    smoothstep(0.25, 0, height) * 0.4
  } else {
    0.4 + smoothstep(0, 0.5, height) * 0.6
  }

  Daylight {
    // An F32 would grow too coarse for smooth motion if this didn't start again now and then.
    time: F32(seconds.floor_mod(day_seconds * 20.0)),
    night,
    lamps: smoothstep(0.1, 0.7, night),
    light: rgb(1.12, 0.78, 0.56).mix(rgb(1.03, 1.0, 0.94), noon).mix(rgb(0.15, 0.21, 0.42), night),
    high_sky: srgb(0x8a7cc0).mix(srgb(0x58b2ea), noon).mix(srgb(0x111a40), night),
    low_sky: srgb(0xffb070).mix(srgb(0xd6f0f4), noon).mix(srgb(0x34427c), night),
    sun_at: vec2(88 - cos(angle) * 34, horizon + 4 - height * 17),
    slant: vec2(cos(angle) * 0.8, 0.45 - height * 0.1),
    shadow_strength: smoothstep(0, 0.2, height) * (1 - night * 0.5),
  }
}
