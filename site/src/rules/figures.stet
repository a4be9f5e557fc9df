// What a film needs to know of a route's heights. It's worked out once, and not for each frame.
import ./climbing { climbing }
import ./graph { Graph }
import ./recording { Recording, centimeters_per_kilometer }
import ./route { Height, Route }

// The profile's chart is this many pixels wide.
const columns = 800.0

// `heights` goes from kilometers along the leg to meters. Its `outline` has just the points that
// show in the chart.
pub data RecordedLeg { progress: Graph, heights: Graph, outline: Graph }

pub data Figures {
  // For each stop, the leg that leads to it, unless that was drawn.
  recorded: List<RecordedLeg?>,
  climb: Int,
  lowest: Int,
  highest: Int,
}

pub fn Figures.new(route: Route) -> Figures {
  column = route.stops.sum(stop => stop.recording?.kilometers() else 0.0) / columns
  recorded = List.filled_by(route.stops.size, to => {
    leg = try route.recorded_leg(to)
    heights = heights_of(leg, route.stops[to - 1].place.height, route.stops[to].place.height)
    some(RecordedLeg { progress: leg.progress(), outline: outline_of(heights, column), heights })
  })

  var heights = route.stops.map(stop => F64(stop.place.height))
  for leg in recorded {
    if leg is some(it) { heights += it.outline.ys }
  }

  lowest = (heights.min() else 0.0).floor().to_int_clamped()
  highest = (heights.max() else 0.0).ceil().to_int_clamped()
  Figures { recorded, climb: climbing(route), lowest, highest }
}

fn heights_of(leg: Recording, from: Height, to: Height) -> Graph {
  var graph = Graph { xs: [0.0], ys: [F64(from)] }, passed = 0.0
  for step in leg.steps {
    passed += F64(step.length)
    graph.add(passed / centimeters_per_kilometer, F64(step.level) / 100.0)
  }

  graph.ys[leg.steps.size] = F64(to)
  graph
}

// The highest and the lowest point in each column, so that no ridge is missed.
fn outline_of(heights: Graph, column: F64) -> Graph {
  var outline = Graph {}, next = 0
  while next < heights.xs.size {
    var low = next, high = next
    end = heights.xs[next] + column
    while next < heights.xs.size and heights.xs[next] <= end {
      if heights.ys[next] < heights.ys[low] { low = next }
      if heights.ys[next] > heights.ys[high] { high = next }
      next += 1
    }

    for at in [min(low, high), max(low, high)] { outline.add(heights.xs[at], heights.ys[at]) }
  }

  outline
}

// The kilometers that have been walked after a part of the leg's line.
pub fn RecordedLeg.kilometers(self, part: F64) -> F64 {
  @progress.at(part) / centimeters_per_kilometer
}
