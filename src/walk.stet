// A walk through the room: its path, the stops along it, and the looks all round.
import json { Json }
import vectors { Vec3 }
import ./camera { Camera }
import ./tour { Point, Side }

pub const most_stops = 500.0  // in a whole tour

// A part of a leg may be 1.001 steps long. The last millionth allows for the points' rounding, so
// that a leg that's typed as just that long isn't cut.
const longest_part = 1.001_001

pub data Walk {
  path: List<Point>,
  step: F64 = 1.0,
  up: Point = [0.0, 1.0, 0.0],
  pixels: Side = 512,  // on each side of a look
}
  // The stops are counted before the legs are checked, since a vast leg has no direction in F32s.
  where path.size >= 2, "a path needs at least two points",
    step > 0.0, "step must be positive",
    count_stops(path, step) <= most_stops, "a tour can have at most 500 stops",
    (every i in 1..path.size { tour.facing(path[i - 1], path[i], up) is not none }),
    "each leg must have a length, and not run along up"

pub Walk is Json

fn exact(point: Point) -> Vec3<F64> { tour.vector(point).to_f64() }

// Counts are floats here, since a tiny step can give more parts than an Int holds.
fn count_parts(from: Point, to: Point, step: F64) -> F64 {
  max(((exact(to) - exact(from)).length() / longest_part / step).ceil(), 1.0)
}

pub fn count_stops(path: [Point], step: F64) -> F64 {
  var stops = 1.0
  for i in 1..path.size { stops += count_parts(path[i - 1], path[i], step) }
  stops
}

// `ahead` is level, and its length is 1.
pub data Stop { position: Vec3<F64>, ahead: Vec3<F64> }

fn unit(direction: Vec3<F64>) -> Vec3<F64> {
  direction.normalize() else panic("a leg has a length, and doesn't run along up")
}

pub fn Walk.stops(self) -> List<Stop> {
  up = exact(@up)
  var stops = List<Stop>()
  for i in 1..@path.size {
    (from, to) = (exact(@path[i - 1]), exact(@path[i]))
    ahead = unit(up.cross((to - from).cross(up)))
    parts = count_parts(@path[i - 1], @path[i], @step)
    for part in 0..(parts.to_int() else panic("a walk's stops are limited")) {
      stops.push(Stop { position: from + (to - from) * F64(part) / parts, ahead })
    }

    if i == @path.size - 1 { stops.push(Stop { position: to, ahead }) }
  }

  stops
}

pub type Way = ahead | right | behind | left | up | down

fn Walk.camera(self, stop: Stop, way: Way) -> Camera {
  (ahead, up) = (stop.ahead, unit(exact(@up)))
  (forward, top) = match way {
    :ahead => (ahead, up)
    :right => (ahead.cross(up), up)
    :behind => (-ahead, up)
    :left => (up.cross(ahead), up)
    :up => (up, -ahead)
    :down => (-up, ahead)
  }

  Camera.square(stop.position.to_f32(), forward.to_f32(), top.to_f32(), @pixels)
}

// Returns the looks that guide the packing, stop by stop.
pub fn Walk.stop_cameras(self) -> List<Camera> {
  @stops().flat_map(stop => Way.all.map(way => @camera(stop, way)))
}

// Stops are numbered from 1.
pub type Place = at_stop(Int) | halfway_after(Int)
pub data Look { place: Place, way: Way, camera: Camera }

// It faces as this stop does.
fn Stop.halfway_to(self, next: Stop) -> Stop {
  Stop { position: (@position + next.position) / 2.0, ahead: @ahead }
}

const looks_per_place = Way.all.size

// From one stop to the next there are two places: the stop, and the point halfway.
const looks_per_stop = 2 * looks_per_place

// Returns the looks that the walk is judged by, in order along it.
pub fn Walk.looks(self) -> List<Look> {
  // No way is left out, at any stop or between any two.
  claim every i, stop in @stops() {
    every way: Way {
      identical(result[looks_per_stop * i + Int(way)], Look {
        place: :at_stop(i + 1),
        way,
        camera: @camera(stop, way),
      })
    }
  }

  claim every i in 0..@stops().size - 1 {
    every way: Way {
      identical(result[looks_per_stop * i + looks_per_place + Int(way)], Look {
        place: :halfway_after(i + 1),
        way,
        camera: @camera(@stops()[i].halfway_to(@stops()[i + 1]), way),
      })
    }
  }

  stops = @stops()
  places = 2 * stops.size - 1  // The last stop has no point halfway after it.
  List.filled_by(places * looks_per_place, k => {
    (i, way) = (k / looks_per_stop, Way.all[k % looks_per_place])
    if k % looks_per_stop < looks_per_place {
      Look { place: :at_stop(i + 1), way, camera: @camera(stops[i], way) }
    } else {
      halfway = stops[i].halfway_to(stops[i + 1])
      Look { place: :halfway_after(i + 1), way, camera: @camera(halfway, way) }
    }
  })
}
