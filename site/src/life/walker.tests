import shading { vec2 }

test "a walker gets past an obstacle that's squarely in the way" {
  across = each(vec2(16, 0), vec2(0, 9), vec2(-16, 0), vec2(12, -8))
  for center in [terrace.pond.center, terrace.Gang.flame.tree, terrace.Place.east_stall.counter()] {
    var walker = Walker { at: center - across }
    for _ in 0..600 { walker.approach(center + across, 8) }
    expect distance(walker.at, center + across) < 0.8
  }
}
