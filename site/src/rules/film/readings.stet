// The distance and the height at each point of a film's trail.
part of film

pub fn Film.distance_to(self, stop: Int) -> F64 {
  var drawn = 0.0, recorded = 0.0
  for to, leg in @figures.recorded[..stop + 1] {
    if leg is some(it) {
      recorded += it.heights.end()
    } else {
      drawn += @motion.trail.leg_lengths[to]
    }
  }

  @trek.kilometers(drawn) + recorded
}

pub fn Film.distance(self) -> F64 { @distance_to(@stop_count() - 1) }

// A point of the trail, as the map and the profile both show it.
pub data Reading { at: Vector, kilometers: F64, height: F64 }

// The reading at a position on the leg that leads to a stop.
pub fn Film.reading(self, to: Int, position: Int) -> Reading {
  trail = @motion.trail
  from = max(to - 1, 0)
  span = trail.position_of(to) - trail.position_of(from)
  part = F64(position - trail.position_of(from)) / F64(max(span, 1))
  (low, high) = (F64(@stop(from).place.height), F64(@stop(to).place.height))
  (walked, height) = if @figures.recorded[to] is some(leg) {
    (leg.kilometers(part), leg.heights.at(leg.kilometers(part)))
  } else {
    (@trek.kilometers(trail.leg_lengths[to]) * part, drawn_height(low, high, part))
  }

  Reading {
    at: trail.point_at(position),
    kilometers: @distance_to(from) + walked,
    height: if position == trail.position_of(to) { high } else { height },
  }
}
