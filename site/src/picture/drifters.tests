test "fireflies come out at night, and gulls by day" {
  (noon, midnight) = (Daylight(127.0), Daylight(277.0))
  expect fireflies(noon).shapes.is_empty() and gull(0, noon).opacity == 1
  expect fireflies(midnight).shapes.any(shape => shape.color.a > 0.9)
    and gull(0, midnight).opacity == 0
}
