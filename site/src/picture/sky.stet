// The view over the balustrade: the sea, two volcanoes, and the sky.
import shading { Rgb, Vec2, abs, exp, floor, fract, noise, rgb, sin, smoothstep, srgb, vec2, white }
import ./daylight { Daylight, horizon }

const deep_sea = srgb(0x1f86b4)
const shallows = srgb(0x3cc4c4)
const far_forest = srgb(0x3d7f8c)

pub fn color_at(at: Vec2, day: Daylight) -> Rgb {
  if at.y > horizon { return sea(at, day) }

  altitude = horizon - at.y
  land = max(volcano(at.x, 58, 9), volcano(at.x, 128, 5.5)) + noise(vec2(at.x * 0.4, 0)) * 0.6 - 0.7
  hills = (far_forest * day.light).mix(day.low_sky, 0.5 - smoothstep(0, 9, altitude) * 0.3)
  air(at, day).mix(hills, smoothstep(0.1, -0.1, altitude - land))
}

fn volcano(x: F32, peak_x: F32, height: F32) -> F32 {
  min(exp(-abs(x - peak_x) / (height * 1.5)) * 1.2, 1) * height
}

fn air(at: Vec2, day: Daylight) -> Rgb {
  from_sun = (at - day.sun_at).length()
  sunlight = rgb(1.3, 1.1, 0.7).mix(rgb(0.8, 0.85, 0.95), day.night)
  clear = day.low_sky.mix(day.high_sky, smoothstep(0, 17, horizon - at.y))
    + sunlight * (exp(-from_sun * 0.2) * (0.5 - day.night * 0.35))
    + white * (star(at) * smoothstep(0.5, 1, day.night))
  cloud =
    (day.light * 0.75 + day.low_sky * 0.3).mix(day.high_sky, cloudiness(at - vec2(0, 1), day) * 0.2)
  clear.mix(sunlight, smoothstep(2.9, 2.7, from_sun)).mix(cloud, cloudiness(at, day) * 0.9)
}

fn cloudiness(at: Vec2, day: Daylight) -> F32 {
  drifted = vec2(at.x * 0.04 - day.time * 0.012, at.y * 0.17)
  smoothstep(0.62, 0.66, noise(drifted) * 0.78 + noise(drifted * vec2(6, 3.5)) * 0.22)
}

fn star(at: Vec2) -> F32 {
  cell = (at * 0.4).map(floor)
  spot = vec2(noise(cell * 7), noise(cell * 13)) * 0.8 + 0.1
  smoothstep(0.09, 0.02, ((at * 0.4).map(fract) - spot).length()) * noise(cell * 3).powi(3)
}

fn sea(at: Vec2, day: Daylight) -> Rgb {
  nearness = (at.y - horizon) / -horizon
  water = (deep_sea.mix(shallows, nearness) * day.light).mix(day.low_sky, exp(-nearness * 5) * 0.45)

  // The waves look smaller toward the horizon, and glitter in a column under the sun.
  wave =
    noise(vec2(at.x * 0.3 + sin(day.time * 0.4 + at.y * 2), 14 / (nearness + 0.3) + day.time * 0.3))
  under_sun = exp(-abs(at.x - day.sun_at.x) / (3 + nearness * 9)) * day.shadow_strength
  water
    + (day.light + 0.3) * (smoothstep(0.8, 0.86, wave + under_sun * 0.3) * (0.08 + under_sun * 0.6))
}
