import vectors { vec2 }

test "a line is the same in both directions" {
  corners = [vec2(0.0, 0.0), vec2(50.0, 80.0), vec2(70.0, 10.0), vec2(200.0, 40.0)]
  back = smooth(corners.reversed()).reversed()
  for i, point in smooth(corners) { expect (point - back[i]).length() < 1e-6 }
}

test "a line is divided evenly, round a corner too" {
  line = [vec2(0.0, 0.0), vec2(30.0, 0.0), vec2(30.0, 50.0)]
  expected = [vec2(20.0, 0.0), vec2(30.0, 10.0), vec2(30.0, 30.0)]
  for i, point in divide(line, 4) { expect (point - expected[i]).length() < 1e-6 }
}
