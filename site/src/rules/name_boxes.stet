// The boxes round a stop that its name might take, and how much each is disliked.
import math { tau }
import vectors { vec2 }
import ./lettering { label_height }
import ./name_promises { is_inside_map }
import ./placement { Rect }
import ./stage { Vector, map_height, stage_width }

// How far a label may be from its stop. Any but the nearest has room for a line to it.
const gaps = [19.0, 34.0, 54.0]
const directions = 16
const cost_of_gap = 20

const edge_clearance = 6

// Those that are clear of the map's edges, each with its cost.
pub fn boxes_near(stop: Vector, width: Int) -> List<(Rect, Int)> {
  require width > 0
  claim every near in result { is_inside_map(near.0) }

  var boxes = List<(Rect, Int)>()
  for ring, gap in gaps {
    for turn in 0..directions {
      box = box_toward(stop, F64(turn) / F64(directions) * tau, gap, width)
      if clears_the_edges(box) {
        boxes.push((box, ring * cost_of_gap + cost_of_direction(turn)))
      }
    }
  }

  boxes
}

// Turns are counted clockwise from the right. A name reads best straight beside or above its stop.
table cost_of_direction(turn: Int) -> Int {
  0                  => 0
  12                 => 1
  8                  => 2
  4                  => 3
  2 or 6 or 10 or 14 => 5
  else               => 7
}

fn box_toward(stop: Vector, angle: F64, gap: F64, width: Int) -> Rect {
  direction = vec2(angle.cos(), angle.sin())
  half = vec2(F64(width), F64(label_height)) * 0.5

  // The box touches the circle of this gap with the point of its edge that faces the stop.
  middle = stop + direction * gap + half.times(direction * (1.0 / direction.max_abs_component()))
  corner = (middle - half).map(F64.round)
  (left, top) = (corner.x.to_int_clamped(), corner.y.to_int_clamped())
  Rect { left, top, right: left + width, bottom: top + label_height }
}

fn clears_the_edges(box: Rect) -> Bool {
  box.left >= edge_clearance
    and box.right <= stage_width - edge_clearance
    and box.top >= edge_clearance
    and box.bottom <= map_height - edge_clearance
}
