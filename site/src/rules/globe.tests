fn kilometers(from: (F64, F64), to: (F64, F64)) -> Text {
  start = Position { latitude: from.0, longitude: from.1 }
  (start.distance(Position { latitude: to.0, longitude: to.1 }) / 1000.0).to_fixed(1)
}

test kilometers {
  (28.0, 84.0), (28.1, 84.0)    => "11.1"
  (60.0, 10.0), (60.0, 10.2)    => "11.1"
  (0.0, 179.95), (0.0, -179.95) => "11.1"
  (90.0, 0.0), (-90.0, 0.0)     => "20015.1"
}
