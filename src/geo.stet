// Places on the map, in degrees.
import json { Json }

pub type Latitude = F64 where -90.0 <= it <= 90.0
pub type Longitude = F64 where -180.0 <= it <= 180.0

pub data Point is Json { lat: Latitude, lon: Longitude }

// A box that has its south and west edges but not the other two, so that neighbors share no point.
pub data Area is Json { south: Latitude, west: Longitude, north: Latitude, east: Longitude }
  where south < north and west < east, "must have south below north, and west below east"

pub fn Area.contains(self, point: Point) -> Bool {
  @south <= point.lat < @north and @west <= point.lon < @east
}

pub fn Area.overlaps(self, other: Area) -> Bool {
  claim every point: Point {
    if @contains(point) and other.contains(point) { result }
  }

  @south < other.north and other.south < @north and @west < other.east and other.west < @east
}

const meters_per_degree = 111_195.0

// Measures straight lines from one point. It takes the map as flat there, which across a city is
// off by far less than the streets are.
pub type Ruler { origin: Point, longitude_scale: F64 }

pub fn Ruler.new(origin: Point) -> Ruler {
  Ruler { origin, longitude_scale: origin.lat.to_radians().cos() }
}

pub fn Ruler.meters_to(self, point: Point) -> F64 {
  north = point.lat - @origin.lat
  east = (point.lon - @origin.lon) * @longitude_scale
  (north * north + east * east).sqrt() * meters_per_degree
}
