expect Place.all.all(place => not is_blocked(place.at))
expect is_blocked(pond.center) and is_blocked(Gang.flame.tree)

test "open ground is found from anywhere, even the middle of the pond" {
  for x in -4..width + 4 {
    for y in -4..depth + 4 {
      spot = open_ground(vec2(F32(x), F32(y)))
      expect not is_blocked(spot)
      expect 0 <= spot.x <= F32(width) and 2 <= spot.y <= F32(depth)
    }
  }
}
