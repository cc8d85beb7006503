import shading { white }

test "a figure that faces west is mirrored about where it stands" {
  var sketch = Sketch { at: vec2(50, 20), scale: 2, facing: -1 }
  sketch.dot(vec2(1, 3), 0.5, white)
  expect (sketch.shapes[0].center, sketch.shapes[0].half) == (vec2(48, 14), vec2(1, 1))
}

test "the nearer figure is drawn last" {
  var near = Sketch { at: vec2(0, 30) }, far = Sketch { at: vec2(0, 10) }
  near.dot(vec2(0, 25), 1, white)
  far.dot(vec2(0, 0), 1, white)
  expect far_to_near([near, far]).map(shape => shape.foot) == [10, 30]
}
