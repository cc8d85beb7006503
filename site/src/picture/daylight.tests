test "the lamps are out at noon and lit at midnight" {
  (noon, midnight) = (Daylight(127.0), Daylight(277.0))
  expect (noon.night, noon.lamps, midnight.night, midnight.lamps) == (0, 0, 1, 1)
}

test "the light never jumps, even where the moon takes over from the sun" {
  for tenth in 0..3100 {
    (before, after) = (Daylight(F64(tenth) / 10.0), Daylight(F64(tenth + 1) / 10.0))
    expect before.light.r.is_near(after.light.r, 0.02)
    expect before.slant.x.is_near(after.slant.x, 0.02) or after.shadow_strength < 0.01
  }
}
