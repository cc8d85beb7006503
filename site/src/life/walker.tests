import shading { vec2 }

test "a walker gets past an obstacle that's squarely in the way" {
  across = each(vec2(16, 0), vec2(0, 9), vec2(-16, 0), vec2(12, -8))
  for center in [terrace.pond.center, terrace.Gang.flame.tree, terrace.Place.east_stall.counter()] {
    var walker = Walker { at: center - across }
    for _ in 0..600 { walker.approach(center + across, 8) }
    expect distance(walker.at, center + across) < 0.8
  }
}

// The rim is where walkers end up when they're pushed, and where things are dropped.
test "a walker gets from any side of an obstacle to any other, even by the balustrade" {
  for center in [terrace.shrine.center, terrace.pond.center, terrace.Place.east_stall.counter()] {
    rim = List.filled_by(
      9,
      side => terrace.open_ground(center + vec2(F32(side % 3 - 1), F32(side / 3 - 1)) * vec2(8, 3)),
    )
    for from in rim {
      for to in rim {
        var walker = Walker { at: from }
        for _ in 0..600 { walker.approach(to, 8) }
        expect (from, to, distance(walker.at, to) < 0.8) == (from, to, true)
      }
    }
  }
}
