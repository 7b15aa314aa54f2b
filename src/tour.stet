// The tour: where someone wants to look from and walk, and what they want kept or left out.
import json { Json }
import vectors { Vec3, vec3 }
import extra/space { Mat3 }
import ./walk { Walk }

pub type Point = [F32; 3]
pub type Side = Int where 1 <= it <= 16_384  // of a picture, in pixels

pub data Viewpoint {
  from: Point,
  toward: Point,
  up: Point = [0.0, 1.0, 0.0],
  degrees: F32 = 70.0,  // how wide the view is, from left to right
  width: Side = 640,
  height: Side = 480,
}
  where 1.0 <= degrees <= 170.0, "degrees must be from 1 to 170",
    facing(from, toward, up) is not none, "must look toward another point, and not along up"

// A named box whose edges follow the capture's axes.
pub data Region { name: Text, low: Point, high: Point }
  where low[0] <= high[0] and low[1] <= high[1] and low[2] <= high[2], "low is above high"

pub data Tour {
  viewpoints: List<Viewpoint> = [],
  walks: List<Walk> = [],
  keepsakes: List<Region> = [],
  leave_out: List<Region> = [],
}
  where viewpoints.size > 0 or walks.size > 0, "needs at least one viewpoint or walk",
    walks.sum(one => walk.count_stops(one.path, one.step)) <= walk.most_stops,
    "a tour can have at most 500 stops"

pub Viewpoint is Json
pub Region is Json
pub Tour is Json { omits_defaults = true }  // so that the sample's tour has no empty lists

pub fn vector(point: Point) -> Vec3<F32> { vec3(point[0], point[1], point[2]) }

// Returns the matrix that turns a direction in the room into one of right, down and forward.
pub fn facing(from: Point, toward: Point, up: Point) -> Mat3<F32>? {
  forward = try (vector(toward) - vector(from)).normalize()
  across = forward.cross(try vector(up).normalize())
  if across.length() < 1e-4 { return none }
  right = try across.normalize()
  Mat3 { x: right, y: forward.cross(right), z: forward }.transpose()
}

pub fn Region.contains(self, position: Vec3<F32>) -> Bool {
  @low[0] <= position.x <= @high[0]
    and @low[1] <= position.y <= @high[1]
    and @low[2] <= position.z <= @high[2]
}

// An unknown name is refused, since a misspelled "keepsakes" would otherwise protect nothing.
pub fn decode(file: [u8]) -> Tour {
  claim never panics

  json.decode_strict<Tour>(file, accepts_non_finite: false)
}

pub fn encode(tour: Tour) -> Text { json.pretty(json.encode(tour)) + "\n" }
