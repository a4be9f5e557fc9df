// The picture is laid out on a stage of a fixed size, and scaled to the screen or the video. The
// map is at the top, and below it is a panel for the title and the height profile.
import json { Json }
import vectors { Vec2, vec2 }

pub const stage_width = 1280
pub const stage_height = 720
pub const map_height = 570

// The route keeps this far from the map's edges, which leaves room for its symbols and the scale.
pub const margin = 32

pub type Vector = Vec2<F64>

pub data Point { x: Int, y: Int }
  where margin <= x <= stage_width - margin and margin <= y <= map_height - margin

pub Point is Json

// The nearest point at which a route may be drawn.
pub fn Point.near(at: Vector) -> Point {
  Point {
    x: at.x.round().to_int_clamped(margin, stage_width - margin),
    y: at.y.round().to_int_clamped(margin, map_height - margin),
  }
}

pub fn Point.vector(self) -> Vector { vec2(F64(@x), F64(@y)) }
pub fn Point.distance(self, other: Point) -> F64 { (@vector() - other.vector()).length() }

// The nearest position that's at least `gap` inside the map's edges.
pub fn clamp_to_map(at: Vector, gap: Int) -> Vector {
  at.max(vec2(F64(gap), F64(gap))).min(vec2(F64(stage_width - gap), F64(map_height - gap)))
}

expect Point.near(vec2(100.6, 200.2)) == Point { x: 101, y: 200 }
expect Point.near(vec2(-5.0, 9000.0)) == Point { x: 32, y: 538 }
