import vectors { vec2 }

test "a shaky stroke has only its real corner" {
  stroke = [(0, 0), (20, 2), (40, -2), (60, 0), (61, 30), (60, 60)].map(((x, y)) => {
    vec2(F64(x), F64(y))
  })

  expect curve.corners_between(stroke, 0, 5, tolerance) == [3]
}

test "a stroke that goes out and comes back keeps its far end" {
  expect bends([vec2(0.0, 0.0), vec2(90.0, 0.0), vec2(0.0, 0.0)], 14.0) == [vec2(90.0, 0.0)]
}

test "a shaky straight stroke needs no bends" {
  expect bends(List.filled_by(80, i => vec2(10.0 * F64(i), 1.5 * F64(i).sin())), 14.0).is_empty()
}
