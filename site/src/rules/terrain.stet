// Invents a shaded landscape that agrees with a route's heights. It's scenery, and not a survey.
import vectors { Vec3, vec2, vec3 }
import extra/perlin { Noise }
import ./film { Film, Reading }
import ./stage { map_height, stage_width }
import ./trail { units_per_step }

// The broad shape is worked out on a coarse grid, and the crags are added a pixel at a time.
const cell = 10
const columns = stage_width / cell + 1
const rows = map_height / cell + 1

const most_samples = 160

// Levels run from 0 at the trek's lowest point to 1 at its highest, and on beyond for the peaks.
pub data Sample { x: F64, y: F64, level: F64 }

// All that the landscape depends on, so that it isn't made again for a new name or a new timing.
pub fn samples(film: Film) -> List<Sample> {
  trail = film.motion.trail
  stride = trail.points.size.ceil_div(most_samples)
  var readings = List<Reading>()
  for to in 0..film.stop_count() {
    first = if to == 0 { 0 } else { trail.marks[to - 1] + 1 }
    for step in first..=trail.marks[to] {
      if step % stride == 0 { readings.push(film.reading(to, step * units_per_step)) }
    }
  }

  (lowest, highest) = (film.figures.lowest, film.figures.highest)

  // A trek that hardly climbs stays in the valley's colors.
  range = F64(max(highest - lowest, 1500))
  readings.map(it => Sample { x: it.at.x, y: it.at.y, level: (it.height - F64(lowest)) / range })
}

// The level of the nearby trail, and how far the ground is from it, from 0 to 1.
fn lie_of_land(samples: [Sample], x: F64, y: F64) -> (F64, F64) {
  if samples.is_empty() { return (0.1, 0.6) }
  var weights = 0.0, levels = 0.0, closeness = 0.0
  for sample in samples {
    squared = (sample.x - x) * (sample.x - x) + (sample.y - y) * (sample.y - y) + 500.0
    weight = 1.0 / (squared * squared)
    weights += weight
    levels += weight * sample.level
    closeness += weight * weight
  }

  distance = closeness.pow(-0.125)
  (levels / weights, 1.0 - (-max(distance - 16.0, 0.0) / 75.0).exp())
}

// Sharp crests and rounded hollows, from 0 to about 1. Fine detail gathers on the crests.
fn crags(x: F64, y: F64) -> F64 {
  var total = 0.0, size = 0.56, spacing = 250.0, crest = 1.0
  for octave in 0..5 {
    ridge = 1.0 - Noise { grid_spacing: spacing, seed: u64(octave + 3) }.sample(x, y).abs()
    total += size * ridge * ridge * crest
    crest = min(0.25 + ridge * ridge * crest, 1.0)
    size *= 0.46
    spacing *= 0.47
  }

  total
}

// The level of every pixel of the map, a row at a time.
pub fn levels(samples: [Sample]) -> List<F64> {
  grid = List.filled_by(columns * rows, i => {
    (level, remoteness) = lie_of_land(samples, F64(i % columns * cell), F64(i / columns * cell))
    vec2(level, remoteness)
  })

  List.filled_by(stage_width * map_height, i => {
    (x, y) = (i % stage_width, i / stage_width)
    corner = y / cell * columns + x / cell
    across = F64(x % cell) / F64(cell)
    above = grid[corner].mix(grid[corner + 1], across)
    below = grid[corner + columns].mix(grid[corner + columns + 1], across)
    land = above.mix(below, F64(y % cell) / F64(cell))
    land.x + (0.1 + 0.9 * land.y) * (crags(F64(x), F64(y)) - 0.12) * 0.9
  })
}

// From forest through pasture and rock to snow, at even steps of level.
const tint_step = 0.28

const tints: List<Vec3<F64>> = [
  vec3(158.0, 186.0, 140.0),
  vec3(184.0, 202.0, 154.0),
  vec3(215.0, 213.0, 170.0),
  vec3(220.0, 203.0, 172.0),
  vec3(210.0, 201.0, 192.0),
  vec3(244.0, 246.0, 248.0),
  vec3(252.0, 253.0, 255.0),
]

const shadow = vec3(84.0, 100.0, 132.0)
const sunlight = vec3(255.0, 252.0, 238.0)
const contour = vec3(122.0, 98.0, 70.0)
const contour_step = 0.085

fn color(level: F64, slope_x: F64, slope_y: F64) -> Vec3<F64> {
  place = (level / tint_step).clamp(0.0, F64(tints.size - 1) - 0.001)
  band = place.to_int_clamped()
  tint = tints[band].mix(tints[band + 1], place - F64(band))

  // The light comes from the top left, as it does on printed maps.
  facing = (slope_x + slope_y) * 48.0
  light = facing / (1.0 + facing.abs())
  lit = if light > 0.0 { tint.mix(sunlight, light * 0.8) } else { tint.mix(shadow, -light * 0.85) }

  steps = level / contour_step
  pixels_off =
    (steps - steps.round()).abs() * contour_step / max(vec2(slope_x, slope_y).length(), 1e-6)
  lit.mix(contour, max(1.0 - pixels_off, 0.0) * 0.16)
}

// Four bytes for each pixel of the map, which are red, green, blue and opacity.
pub fn pixels(samples: [Sample]) -> List<u8> {
  ground = levels(samples)
  var bytes = List.filled(ground.size * 4, u8(255))
  for y in 0..map_height {
    for x in 0..stage_width {
      at = y * stage_width + x

      // Pixels on the border borrow the slope of their neighbors.
      inner = y.clamp(1, map_height - 2) * stage_width + x.clamp(1, stage_width - 2)
      slope_x = (ground[inner + 1] - ground[inner - 1]) / 2.0
      slope_y = (ground[inner + stage_width] - ground[inner - stage_width]) / 2.0
      shade = color(ground[at], slope_x, slope_y)
      bytes[at * 4] = u8(shade.x.to_int_clamped(0, 255))
      bytes[at * 4 + 1] = u8(shade.y.to_int_clamped(0, 255))
      bytes[at * 4 + 2] = u8(shade.z.to_int_clamped(0, 255))
    }
  }

  bytes
}
