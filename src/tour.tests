const ahead = `"from": [0, 0, 0], "toward": [0, 0, -1]`

fn problem(viewpoint: Str, more: Str = "") -> Text {
  _ = decode(`{"viewpoints": [{` + viewpoint + "}]" + more + "}") catch e { return "{e}" }
  "accepted"
}

test "a viewpoint needs only two points, and a tour reads back" {
  tour = decode(`{"viewpoints": [{` + ahead + "}]}")
  expect tour.viewpoints[0].width == 640 and tour.keepsakes.is_empty()
  expect decode(encode(tour)) == tour
}

test "looking along -z, x is right and y is up" {
  turn = facing([0.0, 0.0, 0.0], [0.0, 0.0, -5.0], [0.0, 1.0, 0.0]) else panic("it's valid")
  expect turn.apply(vec3(1.0, 2.0, -3.0)) == vec3(1.0, -2.0, 3.0)
}

test "mistakes are refused" {
  expect decode(`{"viewpoints": []}`) fails json.Error { .. }
  expect problem(`"from": [1, 1, 1], "toward": [1, 1, 1]`).contains("another point")
  expect problem(`"from": [0, 0, 0], "toward": [0, 2, 0]`).contains("not along up")
  expect problem(ahead + `, "degrees": 180`).contains("1 to 170")
  expect problem(ahead + `, "width": 0`).contains("width")
  expect problem(ahead, `, "keepsake": []`).contains("keepsake")
  expect problem(ahead, `, "keepsakes": [{"name": "a", "low": [0, 2, 0], "high": [1, 1, 1]}]`)
    .contains("low is above high")
}

test "a keepsake's boundary is inside it" (axis: vectors.Axis) {
  box = Region { name: "clock", low: [0.1, 0.2, 0.3], high: [1.0, 2.0, 3.0] }
  expect box.contains(vector(box.low)) and box.contains(vector(box.high))
  var below = copy box.low, above = copy box.high
  below[axis] = below[axis].nextafter(-9.0)
  above[axis] = above[axis].nextafter(9.0)
  expect not box.contains(vector(below)) and not box.contains(vector(above))
}

test "a tour needs a viewpoint or a walk" {
  walks = `"walks": [{"path": [[0, 0, 0], [1, 0, 0]]}]}`
  tour = decode(each("\{", `{"viewpoints": [], `) + walks)
  expect tour.viewpoints.is_empty() and tour.walks.size == 1 and decode(encode(tour)) == tour
  expect decode(each("\{}", `{"viewpoints": [], "walks": []}`)) fails json.Error { .. }
}

test "the limit of 500 stops is on all of the walks together" {
  long = `, "walks": [{"path": [[0, 0, 0], [497, 0, 0]]}, `
  expect problem(ahead, long + `{"path": [[0, 0, 0], [1, 0, 0]]}]`) == "accepted"
  expect problem(ahead, long + `{"path": [[0, 0, 0], [2, 0, 0]]}]`).contains("at most 500 stops")
}

test "a tour with no walks is written without that name, and with all of a viewpoint's" {
  written = encode(decode(`{"viewpoints": [{` + ahead + "}]}"))
  expect not written.contains("walks")
  expect ["up", "degrees", "width", "height"].all(name => written.contains(name))
}

test "the boxes to leave out may be absent or empty, and are read like keepsakes" {
  start = `{"viewpoints": [{` + ahead + "}]"
  expect decode(start + each("}", `, "leave_out": []}`)).leave_out.is_empty()
  tour = decode(start + `, "leave_out": [{"name": "a", "low": [0, 1, 2], "high": [3, 4, 5]}]}`)
  expect tour.leave_out == [Region { name: "a", low: [0.0, 1.0, 2.0], high: [3.0, 4.0, 5.0] }]
  expect tour.keepsakes.is_empty() and decode(encode(tour)) == tour
}

test "a bad box to leave out is refused just as a bad keepsake is" {
  box = each(
    `{"name": "a", "low": [0, 2, 0], "high": [1, 1, 1]}`,
    `{"name": "a", "low": [0, 0], "high": [1, 1, 1]}`,
    `{"name": "a", "low": [0, 0, 0], "high": [1, 1, 1e99]}`,
    `{"name": "a", "low": [0, 0, 0], "hihg": [1, 1, 1]}`,
    `{"low": [0, 0, 0], "high": [1, 1, 1]}`,
  )

  as_keepsake = problem(ahead, `, "keepsakes": [` + box + "]")
  expect as_keepsake != "accepted"
  expect problem(ahead, `, "leave_out": [` + box + "]")
    == as_keepsake.replace("keepsakes", "leave_out")
}
