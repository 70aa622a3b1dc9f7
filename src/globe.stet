// Places on the WGS 84 ellipsoid, and the distances between them. Working in three dimensions means
// that the date line and the poles need no special care.
import vectors { Vec3 }

const equator_km = 6378.137
const pole_km = 6356.752314245
pub const mean_radius_km = 6371.0
const squared_axis_ratio = (equator_km / pole_km) * (equator_km / pole_km)

// In degrees.
pub data Place { latitude: F64, longitude: F64 }

// A point at sea level, in km from the Earth's centre.
pub type Position = Vec3<F64>

fn sea_level_toward(direction: Vec3<F64>) -> Position {
  Vec3 { x, y, z } = direction
  direction.scale(equator_km / (x * x + y * y + z * z * squared_axis_ratio).sqrt())
}

fn Place.up(self) -> Vec3<F64> {
  (latitude, longitude) = (@latitude.to_radians(), @longitude.to_radians())
  Vec3 {
    x: latitude.cos() * longitude.cos(),
    y: latitude.cos() * longitude.sin(),
    z: latitude.sin(),
  }
}

pub fn Place.position(self) -> Position {
  up = @up()
  sea_level_toward(Vec3 { ..up, z: up.z / squared_axis_ratio })
}

pub fn Place.at(position: Position) -> Place {
  Vec3 { x, y, z } = position
  Place {
    latitude: (z * squared_axis_ratio).atan2(x.hypot(y)).to_degrees(),
    longitude: y.atan2(x).to_degrees(),
  }
}

// The km along the surface between two positions, from the square of the straight line between
// them. It's the start of the series for an arc sine, which suits vector code.
pub inline fn arc_km(squared_chord: F32) -> F32 {
  curve = squared_chord * F32(1.0 / (mean_radius_km * mean_radius_km))
  squared_chord.sqrt() * (1.0 + curve * (1.0 / 24.0 + curve * (3.0 / 640.0)))
}

pub fn distance_km(a: Position, b: Position) -> F32 { arc_km(F32((a - b).length_squared())) }

// A flat map that touches the globe at its origin.
pub type Frame { pub readonly origin: Position, east: Vec3<F64>, north: Vec3<F64> }

pub fn Frame.around(place: Place) -> Frame {
  longitude = place.longitude.to_radians()
  east = Vec3 { x: -longitude.sin(), y: longitude.cos(), z: 0.0 }
  Frame { origin: place.position(), east, north: place.up().cross(east) }
}

// How many km east and north of the origin an offset from it leads.
pub fn Frame.on_map(self, offset: Vec3<F64>) -> (F64, F64) {
  (offset.dot(@east), offset.dot(@north))
}

pub inline fn Frame.position(self, east_km: F64, north_km: F64) -> Position {
  sea_level_toward(@origin + @east.scale(east_km) + @north.scale(north_km))
}
