import vectors { vec3 }
import ./fixtures

fn problem(walk: Str) -> Text {
  _ = json.decode_strict<Walk>("\{" + walk + "}") catch e { return "{e}" }
  "accepted"
}

const one_leg = `"path": [[0, 0, 0], [1, 0, 0]]`

test "a walk needs only its path" {
  expect json.decode_strict<Walk>("\{" + one_leg + "}") == Walk {
    path: [[0.0, 0.0, 0.0], [1.0, 0.0, 0.0]],
    step: 1.0,
    up: [0.0, 1.0, 0.0],
    pixels: 512,
  }
}

test "mistakes are refused" {
  expect problem(`"step": 1`).contains("path")
  expect problem(each(`"path": []`, `"path": [[1, 2, 3]]`)).contains("at least two points")
  expect problem(`"path": [[0, 0, 0], [1, 0, 0], [1, 0, 0]]`).contains("must have a length")
  expect problem(`"path": [[0, 0, 0], [0, -2, 0], [1, 0, 0]]`).contains("along up")
  expect problem(one_leg + `, "up": ` + each("[3, 0, 0]", "[0, 0, 0]")).contains("along up")
  expect problem(one_leg + `, "step": ` + each("0", "-1")).contains("step must be positive")
  expect problem(one_leg + `, "pixels": ` + each("0", "16385")).contains("pixels")
  expect problem(one_leg + `, "pixels": 16384`) == "accepted"
  expect problem(one_leg + `, "degrees": 90`).contains("the name at column 34 isn't allowed")
}

test "too many stops are refused, however many more" {
  expect problem(`"path": [[0, 0, 0], [499, 0, 0]]`) == "accepted"
  expect problem(
    each(
      `"path": [[0, 0, 0], [499.5, 0, 0]]`,
      `"path": [[0, 0, 0], [1e30, 0, 0]]`,
      `"path": [[-3e38, 0, 0], [3e38, 0, 0]], "step": 1e-320`,
      one_leg + `, "step": 1e-60`,
    )
  ).contains("at most 500 stops")
}

test "legs of three steps and two have six stops, and their corner faces the leg that leaves it" {
  (east, north) = (vec3(1.0, 0.0, 0.0), vec3(0.0, 0.0, -1.0))
  expect Walk { path: [[-1.5, 1.5, 1.25], [1.5, 1.5, 1.25], [1.5, 1.5, -0.75]] }.stops() == [
    Stop { position: vec3(-1.5, 1.5, 1.25), ahead: east },
    Stop { position: vec3(-0.5, 1.5, 1.25), ahead: east },
    Stop { position: vec3(0.5, 1.5, 1.25), ahead: east },
    Stop { position: vec3(1.5, 1.5, 1.25), ahead: north },
    Stop { position: vec3(1.5, 1.5, 0.25), ahead: north },
    Stop { position: vec3(1.5, 1.5, -0.75), ahead: north },
  ]
}

test "a part may be up to 1.001 steps long" {
  (length, step, stops) = each(
    (F32(0.3), 0.1, 4),
    (0.301, 0.1, 5),
    (1.001, 1.0, 2),
    (1.00101, 1.0, 3),
    (3.003, 1.0, 4),
    (1e-18, 1.79e308, 2),
  )

  expect Walk { path: [[0.0, 0.0, 0.0], [length, 0.0, 0.0]], step }.stops().size == stops
}

test "a place that's passed twice counts twice" {
  there_and_back = Walk { path: [[0.0, 0.0, 0.0], [2.0, 0.0, 0.0], [0.0, 0.0, 0.0]] }
  expect there_and_back.stops().map(stop => stop.position.x) == [0.0, 1.0, 2.0, 1.0, 0.0]
}

type Small = Int where -6 <= it <= 6
type Quarters = Int where 1 <= it <= 40

// Returns none if a tour can't have it.
fn drawn_walk(points: [[Small; 3]], step: Quarters, up: [Small; 3]) -> Walk? {
  path = points.first_items(5).map(point => json.encode(point)).join(", ")
  json.try_decode<Walk>(
    `{"path": [` + path + `], "up": ` + json.encode(up) + `, "step": ` + "{F64(step) / 4.0}}"
  )
}

test "stops cut each leg into the fewest equal parts, and face along it, level" (
  points: List<[Small; 3]>,
  step: Quarters,
  up: [Small; 3],
) {
  walk = drawn_walk(points, step, up) else return
  (stops, upward) = (walk.stops(), exact(walk.up).normalize_or_zero())
  var at = 0
  for i in 1..walk.path.size {
    (from, leg) = (exact(walk.path[i - 1]), exact(walk.path[i]) - exact(walk.path[i - 1]))
    level = (leg - upward * leg.dot(upward)).normalize_or_zero()
    var parts = 1
    while leg.length() / F64(parts) > 1.001 * 1.000_001 * walk.step { parts += 1 }
    for part in 0..(if i == walk.path.size - 1 { parts + 1 } else { parts }) {
      expect (stops[at].position - from - leg * (F64(part) / F64(parts))).length() < 1e-9
      expect (stops[at].ahead - level).length() < 1e-9
      at += 1
    }
  }

  expect stops.size == at and count_stops(walk.path, walk.step) == F64(at)
}

test "a stop's looks are six viewpoints, however the leg slopes and however long up is" {
  walk = Walk {
    path: [[1.0, 2.0, 3.0], [1.0, each(F32(2), 9.0, -0.7), each(F32(2), -0.3, -46.0)]],
    step: 100.0,
    up: [0.0, each(F32(1), 0.3, 49.0), 0.0],
    pixels: 7,
  }

  expect walk.stop_cameras()
    == walk.path.flat_map(point => fixtures.looks_north(point, 7).map(view => Camera(view)))
}

test "with up reversed, right and left change places, and so do up and down" {
  path: List<Point> = [[0.0, 0.0, 0.0], [0.0, 0.0, -1.0]]
  looks = Walk { path, up: [0.0, -1.0, 0.0], pixels: 7 }.stop_cameras()
  views = fixtures.looks_north(path[0], 7)
  for i, k in [0, 3, 2, 1, 5, 4] {
    top: Point = if i < 4 { [0.0, -1.0, 0.0] } else { [0.0, 0.0, -views[k].up[2]] }
    expect looks[i] == Camera(tour.Viewpoint { ..views[k], up: top })
  }
}

test "far from zero, a look still faces the way that it should" {
  far = F32(1 << 26)
  looks = Walk { path: [[far, far, far], [far, far, far - 8.0]], step: 8.0 }.stop_cameras()
  ball = fixtures.ball(vec3(far + 16.0, far, far), 1.0, vec3(1.0, 1.0, 1.0))
  expect looks[1].project(ball, 0) is some(sprite) and (sprite.x, sprite.y) == (256.0, 256.0)
}

test "any walk that can be read has six looks at each stop" (
  from: [F32; 3],
  to: [F32; 3],
  up: [F32; 3],
  parts: Quarters,
) {
  [a, b, c] = [from, to, up].map(point => "[{point[0]}, {point[1]}, {point[2]}]")
    else panic("there are three")
  step = (exact(to) - exact(from)).length() / F64(parts)
  text = `{"path": [` + a + ", " + b + `], "up": ` + c + `, "step": ` + "{step}}"
  walk = json.try_decode<Walk>(text) else return
  expect walk.stop_cameras().size == 6 * (parts + 1)
  expect walk.stop_cameras().all(look => look.position.is_finite())
}

test "a walk is also judged halfway, facing as the earlier stop does" {
  corner = Walk {
    path: [[0.0, 0.0, 0.0], [0.0, 1.0, -1.0], [1.0, 1.0, -1.0]],
    step: 2.0,
    pixels: 7,
  }

  places = corner.looks().chunks(6).list()
  expect places.map(looks => looks[0].place)
    == [:at_stop(1), :halfway_after(1), :at_stop(2), :halfway_after(2), :at_stop(3)]
  for looks in places {
    expect looks.map(look => look.way.name).join(" ") == "ahead right behind left up down"
    expect looks.all(look => look.place == looks[0].place)
  }

  expect places[1].map(look => look.camera)
    == fixtures.looks_north([0.0, 0.5, -0.5], 7).map(view => Camera(view))
  expect corner.looks().filter(look => look.place is :at_stop(_)).map(look => look.camera)
    == corner.stop_cameras()
}
