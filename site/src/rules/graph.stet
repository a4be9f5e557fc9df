// A quantity that's known at some points, and changes evenly between them. The `xs` are in order.
pub data Graph { xs: List<F64> = [], ys: List<F64> = [] }

pub fn Graph.add(edit self, x: F64, y: F64) {
  @xs.push(x)
  @ys.push(y)
}

pub fn Graph.end(self) -> F64 { @xs[@xs.size - 1] }

// Beyond either end, it stays as it is there.
pub fn Graph.at(self, x: F64) -> F64 {
  if x <= @xs[0] { return @ys[0] }
  if x >= @end() { return @ys[@ys.size - 1] }
  next = @xs.partition_point(known => known < x)
  @ys[next - 1] + (@ys[next] - @ys[next - 1]) * (x - @xs[next - 1]) / (@xs[next] - @xs[next - 1])
}

test "a graph is straight between its points, and level beyond them" {
  graph = Graph { xs: [0.0, 2.0, 2.0, 6.0], ys: [10.0, 20.0, 50.0, 10.0] }
  expect [-1.0, 1.0, 2.0, 3.0, 9.0].map(x => graph.at(x)) == [10.0, 15.0, 20.0, 40.0, 10.0]
}
