// Positions on the Earth, which is taken to be a sphere.
import vectors { vec2 }
import ./stage { Vector }

const radius = 6_371_008.8

// In degrees. Along a track, the longitude runs on past 180.
pub data Position { latitude: F64, longitude: F64 }

// In meters, over the ground.
pub fn Position.distance(self, other: Position) -> F64 {
  north = ((other.latitude - @latitude).to_radians() / 2.0).sin()
  east = ((other.longitude - @longitude).to_radians() / 2.0).sin()
  narrowing = @latitude.to_radians().cos() * other.latitude.to_radians().cos()
  2.0 * radius * (north * north + east * east * narrowing).clamp(0.0, 1.0).sqrt().asin()
}

// The same position, with a longitude that's within half a turn of another's.
pub fn Position.beside(self, other: Position) -> Position {
  turns = ((other.longitude - @longitude) / 360.0).round()
  Position { ..self, longitude: @longitude + turns * 360.0 }
}

// Longitude and latitude, as a map has them from left to right and from top to bottom.
pub fn Position.degrees(self) -> Vector { vec2(@longitude, -@latitude) }

pub fn Position.at_degrees(degrees: Vector) -> Position {
  Position { latitude: -degrees.y, longitude: degrees.x }
}

// How far it is here to go a degree each way.
pub fn Position.meters_per_degree(self) -> Vector {
  vec2(@latitude.to_radians().cos(), 1.0) * radius.to_radians()
}
