import vectors { vec2 }

test "a shaky stroke keeps only its real corner" {
  stroke = [(0, 0), (20, 2), (40, -2), (60, 0), (61, 30), (60, 60)].map(((x, y)) => {
    vec2(F64(x), F64(y))
  })

  expect simplify(stroke, 4.0) == [vec2(0.0, 0.0), vec2(60.0, 0.0), vec2(60.0, 60.0)]
}

test "a stroke that goes out and comes back keeps its far end" {
  stroke = [vec2(0.0, 0.0), vec2(90.0, 0.0), vec2(0.0, 0.0)]
  expect simplify(stroke, 4.0) == stroke
}

test "a line is the same in both directions" {
  corners = [vec2(0.0, 0.0), vec2(50.0, 80.0), vec2(70.0, 10.0), vec2(200.0, 40.0)]
  back = smooth(corners.reversed()).reversed()
  for i, point in smooth(corners) { expect (point - back[i]).length() < 1e-6 }
}

test "a line is divided evenly, round a corner too" {
  line = [vec2(0.0, 0.0), vec2(30.0, 0.0), vec2(30.0, 50.0)]
  expected = [vec2(20.0, 0.0), vec2(30.0, 10.0), vec2(30.0, 30.0)]
  for i, point in divide(line, 4) { expect (point - expected[i]).length() < 1e-6 }
}
