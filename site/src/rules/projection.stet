// Lays a track out on the map, with north up and one scale both ways.
import vectors { vec2 }
import ./globe { Position }
import ./stage { Vector, map_height, stage_width }
import ./trek { Kilometers }

const clearance = 60

pub data Projection { center: Position, map_width: Kilometers }

// Returns none if the map would be too wide.
pub fn Projection.fitting(positions: [Position]) -> Projection? {
  (least, most) = bounds(positions)
  center = Position.at_degrees(least.mix(most, 0.5))
  room = vec2(F64(stage_width - 2 * clearance), F64(map_height - 2 * clearance))
  meters_per_pixel = (most - least).times(center.meters_per_degree()).over(room).max_abs_component()
  kilometers = (meters_per_pixel * F64(stage_width) / 1000.0).ceil().to_int_clamped(1)
  Projection { center, map_width: try Kilometers.of(kilometers) }
}

// The corners of the box round some positions, in degrees.
pub fn bounds(positions: [Position]) -> (Vector, Vector) {
  var least = positions[0].degrees(), most = least
  for at in positions {
    (least, most) = (least.min(at.degrees()), most.max(at.degrees()))
  }

  (least, most)
}

pub fn Projection.pixels(self, meters: F64) -> F64 {
  meters * F64(stage_width) / (F64(@map_width) * 1000.0)
}

pub fn Projection.on_map(self, at: Position) -> Vector {
  meters = (at.degrees() - @center.degrees()).times(@center.meters_per_degree())
  vec2(F64(stage_width), F64(map_height)) * 0.5 + meters * @pixels(1.0)
}
