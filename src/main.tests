// Helpers for the tests in end_to_end/, which run the real main on a simulated machine. That folder
// has a file for each subject.
//
// A test starts with `with_empty_disk` or `with_sample`, saves its inputs by `write_capture` and
// `write_tour`, and calls `run_pack`. A tour is a value, and is typed as JSON only by a test that's
// about its text. ply_builder.tests makes unusual captures.
import vectors
import server/scenarios {
  CommandResult, check_concurrent, read_file, read_file_bytes, run_command, write_file,
}
import ./fixtures
import ./ply_builder { Ply, Shine, ball_row, matte, rows_of }
import ./tour { Point, Region, Side, Viewpoint }

// Running the command

pub const capture_path = "home/room.ply"
pub const tour_path = "home/tour.json"

pub fn with_empty_disk(commands: fn()) { scenarios.run(main, autostart: false, commands) }

// The capture is a sample room of this many splats, and the tour is `small_tour`.
pub fn with_sample(splats: Size, commands: fn()) {
  with_empty_disk(() => {
    expect run_command("sample --out home --splats {splats}") == CommandResult {}
    write_tour(small_tour)
    commands()
  })
}

pub fn write_capture(file: [u8]) { write_file(capture_path, file) }

pub fn write_tour(value: Tour, path: Str = tour_path) { write_file(path, tour.encode(value)) }

pub fn run_pack(
  budget: Str,
  capture_file: Str = capture_path,
  tour_file: Str = tour_path,
  out: Str = "tablet",
) -> CommandResult {
  run_command("pack {capture_file} --tour {tour_file} --budget {budget} --out {out}")
}

// Checking what it did

pub fn bytes_of(path: Str) -> List<u8> { read_file_bytes(path) else panic("{path} is missing") }

pub fn all_files() -> Map<Text, List<u8>> { scenarios.main_host().edit_disk(disk => disk.files) }

pub fn packed_splats() -> List<Splat> { scene.unpack(bytes_of("tablet/room.splats")) }

pub fn draw_capture(view: Viewpoint) -> picture.Picture {
  render.draw(Camera(view), ply.decode(bytes_of(capture_path)))
}

pub fn draw_packed(view: Viewpoint) -> picture.Picture {
  render.draw(Camera(view), packed_splats())
}

// Returns the picture that compares the capture with the packed file, as they are on the disk now.
pub fn picture_from(view: Viewpoint) -> List<u8> {
  picture.comparison(draw_capture(view), draw_packed(view)).to_png()
}

pub fn lines_where(output: Str, is_kept: fn(Str) -> Bool) -> Text {
  output.lines().filter(line => is_kept(line)).map(line => "{line}\n").join("")
}

pub fn refusal(message: Str) -> CommandResult {
  CommandResult { exit_code: 2, stderr: "splatpack: {message}\n" }
}

pub fn warning(message: Str) -> Text { "splatpack: warning: {message}\n" }

pub fn blind_warning(number: Int) -> Text {
  warning("viewpoint {number} sees nothing of the capture")
}

pub const shine_warning =
  warning("the capture's shine isn't kept, and the decibels don't count its loss")

// Tours, and their parts

// The sample's tour, with just two tiny pictures.
pub const small_tour = Tour {
  ..sample.room_tour(),
  viewpoints: sample.room_tour().viewpoints[..2]
    .map(view => Viewpoint { ..view, width: 24, height: 16 }),
}

// The same, with a walk of two stops.
pub const walking_tour = Tour {
  ..small_tour,
  walks: [Walk { path: [[0.0, 1.5, 1.0], [0.0, 1.5, 0.0]], pixels: 6 }],
}

// These are for the sample room, whose attic is empty.
pub const doorway = Viewpoint {
  from: [0.2, 1.5, 1.8],
  toward: [0.0, 1.0, -2.0],
  width: 64,
  height: 48,
}

pub const painting = Region {
  name: "the painting",
  low: [-0.6, 1.25, -1.95],
  high: [0.6, 2.1, -1.85],
}

pub const attic = Region { name: "the attic", low: [0.0, 50.0, 0.0], high: [1.0, 51.0, 1.0] }
pub const everything = Region { name: "everything", low: [-99.0; 3], high: [99.0; 3] }

pub fn square_view(from: Point, toward: Point, side: Side = 8) -> Viewpoint {
  Viewpoint { from, toward, width: side, height: side }
}

// It faces the splat of `ball_row(2.0)`.
pub const front = square_view([0.0, 0.0, 10.0], [0.0, 0.0, 2.0])

// Values to generate

pub type Budget = Int where 0 <= it <= 700

// A box on a grid of half units, so that boxes often overlap each other and have splats in them.
pub type Box { low: [Step; 3], size: [Step; 3] }
type Step = Int where 0 <= it <= 4

pub fn Box.region(self, name: Str) -> Region {
  var low: Point = [0.0; 3], high: Point = [0.0; 3]
  for k in 0..3 {
    low[k] = F32(@low[k]) / 2.0 - 1.5
    high[k] = F32(@low[k] + @size[k]) / 2.0 - 1.0
  }

  Region { name, low, high }
}

// This is a model, so it doesn't ask the region.
pub fn Box.holds(self, splat: Splat) -> Bool {
  at = [splat.position.x, splat.position.y, splat.position.z]
  [0, 1, 2].all(k => F32(@low[k] - 3) <= 2.0 * at[k] <= F32(@low[k] + @size[k] - 2))
}

// The tests that haven't moved yet

fn write_views(path: Str, viewpoints: [Viewpoint]) {
  write_tour(Tour { viewpoints: copy viewpoints }, path)
}

// Runs the commands on a machine that has a small sample room in the folder `home`.
fn with_room(commands: fn()) {
  scenarios.run(main, autostart: false, () => {
    expect run_command("sample --out home --splats 600") == CommandResult {}
    write_file("small.json", tour.encode(small_tour))
    write_file("walking.json", tour.encode(walking_tour))
    commands()
  })
}

fn pack_into(
  budget: Str,
  capture: Str = "home/room.ply",
  plan: Str = "small.json",
) -> CommandResult {
  run_command("pack {capture} --tour {plan} --budget {budget} --out tablet")
}

test "a budget that's too small writes nothing, and names one that works" with scenarios {
  with_room(() => {
    outcome = pack_into("10")
    expect outcome.exit_code == 1 and read_file("tablet/room.splats") is none
    expect outcome.stderr.starts_with("splatpack: the protected regions alone need ")
    needed = outcome.stderr.words().list()[6].to_int() else panic("expected a number")
    expect pack_into("{needed - 1}").exit_code == 1
    expect pack_into("{needed}").exit_code == 0 and bytes_of("tablet/room.splats").size == needed
  })
}

test "mistakes in pack's inputs are explained" with scenarios {
  with_room(() => {
    expect pack_into("lots") == refusal("--budget must be a size, such as 750000, 750KB or 8MiB")
    expect pack_into("1KB", capture: "small.json") == refusal("small.json: it isn't a PLY file")
    write_file("none.json", `{"viewpoints": []}`)
    expect pack_into("1KB", plan: "none.json")
      == refusal("none.json: needs at least one viewpoint or walk")

    write_file("attic.json", tour.encode(Tour { ..small_tour, keepsakes: [attic] }))
    expect pack_into("1KB", plan: "attic.json").stderr
      == "splatpack: warning: no splat is inside the attic, so it protects nothing\n"
  })
}

test "shine gets one warning, even if the budget is then refused" with scenarios {
  scenarios.run(main, autostart: false, () => {
    polished: Shine = [0.0, 0.0, 0.0, 0.0, 0.0, 0.0, 0.0, 0.0, 0.5]
    rows = [ball_row(2.0, logit: 2.0), ball_row(8.0, logit: 2.0)]
    write_file("shiny.ply", Ply(rows).with_shine([matte, polished]).bytes())
    vase = tour.Region { name: "the vase", low: [-1.0, -1.0, 1.0], high: [1.0, 1.0, 3.0] }
    view = square_view([0.0, 0.0, 0.0], [0.0, 0.0, 1.0])
    write_file("tour.json", tour.encode(Tour { viewpoints: [view], keepsakes: [vase] }))
    expect pack_into("1KB", capture: "shiny.ply", plan: "tour.json") == CommandResult {
      stdout: "the vase: 1 splat protected\nroom.splats: 2 of 2 splats, in 82 of 1,000 bytes\n"
        + "view-1.png: 53.1 dB\n",
      stderr: shine_warning,
    }

    refused = pack_into("0", capture: "shiny.ply", plan: "tour.json")
    expect refused.exit_code == 1 and refused.stdout == "the vase: 1 splat protected\n"
    expect refused.stderr.starts_with(shine_warning + "splatpack: the protected regions alone need")
  })
}

// Types of number that a PLY has.
table Number | size: Size | is_float: Bool {
  char       | 1          | false
  ushort     | 2          | false
  int        | 4          | false
  float      | 4          | true
  float32    | 4          | true
  double     | 8          | true
  float64    | 8          | true
}

// For an integer, the negative zero's bits are a number like any other.
type Value = zero | negative_zero | least | negative | nan

fn Value.bytes(self, number: Number) -> List<u8> {
  sign = u64(1) << (8 * number.size - 1)
  bits = match self {
    :zero => u64(0)
    :negative_zero => sign
    :least => 1
    :negative => sign | (sign >> 1)
    :nan => sign - 1
  }

  copy bits.le_bytes()[..number.size]
}

// A property that a capture of two splats has besides the usual ones.
type ExtraProperty { name: PropertyName, number: Number, values: [Value; 2] }
type PropertyName = f_rest_0 | f_rest_44 | nx | f_rested

fn ExtraProperty.is_shiny(self) -> Bool {
  @name is :f_rest_0 | :f_rest_44
    and not @values.all(value => value is :zero or (value is :negative_zero and @number.is_float))
}

test "there's a warning exactly when an f_rest_ value isn't zero" (extras: List<ExtraProperty>)
    with scenarios {
  scenarios.run(main, autostart: false, () => {
    write_views("tour.json", [square_view([0.0, 0.0, -4.0], [0.0, 0.0, 0.0])])
    var capture = Ply(rows_of(fixtures.cloud(2, 0)))
    write_file("plain.ply", capture.bytes())
    plain = pack_into("1KB", capture: "plain.ply", plan: "tour.json")
    file = bytes_of("tablet/room.splats")

    for extra in extras {
      values = extra.values.flat_map(value => value.bytes(extra.number))
      capture = capture.with_property("{extra.number.name} {extra.name.name}", values)
    }

    write_file("extras.ply", capture.bytes())
    is_shiny = extras.any(extra => extra.is_shiny())
    expect pack_into("1KB", capture: "extras.ply", plan: "tour.json")
      == CommandResult { stdout: plain.stdout, stderr: if is_shiny { shine_warning } else { "" } }
    expect bytes_of("tablet/room.splats") == file
  })
}

test "a bad walk is refused before anything is printed or written" with scenarios {
  (walks, message) = each(
    (
      `{"path":[[0,0,0],[0.301,0,0]],"step":0.1,"pixels":1},{"path":[[0,0,0],[0,0,495]],"pixels":1}`,
      "a tour can have at most 500 stops",
    ),
    (
      `{"path":[[0,0,0],[1,0,0],[1,2,0]],"pixels":1}`,
      `"walks[0]": each leg must have a length, and not run along up`,
    ),
  )

  scenarios.run(main, autostart: false, () => {
    write_file("shiny.ply", Ply([ball_row(2.0)]).with_shine([[1.0; 9]]).bytes())
    write_file("tablet/walk-1.png", "old")
    write_file("walk.json", `{"walks":[` + walks + "]}")
    before = scenarios.main_host().edit_disk(disk => disk.files)
    expect pack_into("1KB", "shiny.ply", "walk.json") == refusal("walk.json: {message}")
    expect scenarios.main_host().edit_disk(disk => disk.files) == before
  })
}

fn other_lines(output: Str) -> Text {
  output.lines().filter(line => not line.contains("a carton")).map(line => "{line}\n").join("")
}

test "files, scores and refusals are those of a capture that never had what's left out" (
  seed: Int,
  boxes: [Box; 2],
  keepsake: Box,
  budget: Budget,
) with scenarios {
  cloud = fixtures.cloud(40, seed)
  rest = cloud.filter(splat => keepsake.holds(splat) or not boxes.any(box => box.holds(splat)))
  plain = Tour {
    viewpoints: [square_view([0.0, 0.0, 3.0], [0.0, 0.0, 0.0], side: 16)],
    walks: [walk.Walk { path: [[0.0, 0.0, 1.0], [0.0, 0.0, 0.0]], pixels: 4 }],
    keepsakes: [keepsake.region("a vase")],
  }

  scenarios.run(main, autostart: false, () => {
    write_file("whole.ply", ply.encode(cloud))
    write_file("boxes.json", tour.encode(Tour {
      ..plain,
      leave_out: boxes.map(box => box.region("a carton")),
    }))

    write_file("rest.ply", ply.encode(rest))
    write_file("plain.json", tour.encode(plain))
    got = run_command("pack whole.ply -t boxes.json -b {budget} -o got")
    wanted = run_command("pack rest.ply -t plain.json -b {budget} -o wanted")

    expect got.exit_code == wanted.exit_code
    expect other_lines(got.stderr) == wanted.stderr
    expect other_lines(got.stdout)
      == wanted.stdout.replace(" of {splat_count(rest.size)}, ", " of 40 splats, ")
    expect got.stdout.lines().filter(line => line.starts_with("a carton")).map(line => copy line)
      == boxes.filter(box => cloud.any(splat => box.holds(splat))).map(box => {
        gone = cloud.count(splat => box.holds(splat) and not keepsake.holds(splat))
        "a carton: {splat_count(gone)} left out"
      })

    for name in ["room.splats", "view-1.png", "walk-1.png"] {
      expect read_file_bytes("got/{name}") == read_file_bytes("wanted/{name}")
    }
  })
}

const doorway_json =
  `"viewpoints":[{"from":[0.2,1.5,1.8],"toward":[0,1,-2],"width":64,"height":48}]`

const painting_json =
  `"keepsakes":[{"name":"the painting","low":[-0.6,1.25,-1.95],"high":[0.6,2.1,-1.85]}]`

const table_box = `{"name":"the table","low":[-0.6,0.1,-0.4],"high":[0.6,0.6,0.4]}`
const everything_json = `{"name":"everything","low":[-99,-99,-99],"high":[99,99,99]}`

// Runs the commands on a machine that has a sample room of 2,000 splats in the folder `home`.
fn with_larger_room(commands: fn()) {
  scenarios.run(main, autostart: false, () => {
    write_file("home/room.ply", ply.encode(sample.room(2000)))
    commands()
  })
}

// `rest` is the tour's other fields.
fn pack_without(
  boxes: Str,
  rest: Str,
  budget: Str,
  capture: Str = "home/room.ply",
) -> CommandResult {
  write_file("out.json", "\{{rest},\"leave_out\":[{boxes}]}")
  pack_into(budget, capture, plan: "out.json")
}

test "a box's line follows the keepsakes', and an empty list adds nothing" with scenarios {
  with_larger_room(() => {
    expect pack_without(table_box, "{doorway_json},{painting_json}", "8KB") == CommandResult {
      stdout: "the painting: 44 splats protected\nthe table: 26 splats left out\n"
        + "room.splats: 1,121 of 2,000 splats, in 7,975 of 8,000 bytes\nview-1.png: 39.8 dB\n",
    }

    expect pack_without("", "{doorway_json},{painting_json}", "8KB") == CommandResult {
      stdout: "the painting: 44 splats protected\n"
        + "room.splats: 1,120 of 2,000 splats, in 7,983 of 8,000 bytes\nview-1.png: 39.7 dB\n",
    }
  })
}

test "a splat in two boxes counts in both, and an empty box gets a warning" with scenarios {
  with_larger_room(() => {
    boxes = `{"name":"the rug","low":[-1.4,0.03,-1],"high":[1.4,0.45,1.1]},`
      + `{"name":"the shed","low":[20,0,20],"high":[22,2,22]},`
      + table_box
    walks = `"walks":[{"path":[[-1.5,1.5,1],[1.5,1.5,1]],"step":2,"pixels":24}]`
    expect pack_without(boxes, walks, "6KB") == CommandResult {
      stdout: "the rug: 137 splats left out\nthe table: 26 splats left out\n"
        + "room.splats: 811 of 2,000 splats, in 5,987 of 6,000 bytes\n"
        + "walk-1.png: 3 stops, at worst 25.3 dB, at stop 2 looking left\n",
      stderr: "splatpack: warning: no splat is inside the shed, so it leaves nothing out\n",
    }
  })
}

test "a box gets its line even if the budget is refused, and the budget that's named works"
    with scenarios {
  with_larger_room(() => {
    bookcase = `{"name":"the bookcase","low":[2,0.05,-1.3],"high":[2.45,2,0.5]}`
    expect pack_without(bookcase, "{doorway_json},{painting_json}", "100") == CommandResult {
      exit_code: 1,
      stdout: "the painting: 44 splats protected\nthe bookcase: 247 splats left out\n",
      stderr: "splatpack: the protected regions alone need 700 bytes, for 44 splats, "
        + "but the budget is 100\n",
    }

    expect pack_without(bookcase, "{doorway_json},{painting_json}", "700").exit_code == 0
  })
}

test "leaving out the whole room gives a file with no splats" with scenarios {
  with_larger_room(() => {
    expect pack_without(everything_json, doorway_json, "1KB") == CommandResult {
      stdout: "everything: 2,000 splats left out\n"
        + "room.splats: 0 of 2,000 splats, in 30 of 1,000 bytes\nview-1.png: nothing in view\n",
      stderr: blind_warning(1),
    }

    expect scene.unpack(bytes_of("tablet/room.splats")).is_empty()
  })
}

test "a keepsake's splats are never left out, and a box that covers them is warned of"
    with scenarios {
  with_larger_room(() => {
    canvas = `{"name":"the canvas","low":[-0.6,1.25,-1.95],"high":[0.6,2.1,-1.85]}`
    outcome = pack_without("{everything_json},{canvas}", "{doorway_json},{painting_json}", "8KB")
    expect outcome.exit_code == 0 and scene.unpack(bytes_of("tablet/room.splats")).size == 44
    expect outcome.stdout.starts_with(
      "the painting: 44 splats protected\neverything: 1,956 splats left out\n"
        + "the canvas: 0 splats left out\nroom.splats: 44 of 2,000 splats, "
    )

    expect outcome.stderr
      == "splatpack: warning: keepsakes protect 44 splats inside everything from being left out\n"
        + "splatpack: warning: keepsakes protect 44 splats inside the canvas from being left out\n"
  })
}

test "a bad box is refused before anything is printed or written" with scenarios {
  with_larger_room(() => {
    upside_down = `{"name":"the table","low":[-0.6,0.7,-0.4],"high":[0.6,0.6,0.4]}`
    expect pack_without(upside_down, "{doorway_json},{painting_json}", "8KB")
      == refusal(`out.json: "leave_out[0]": low is above high`)
    expect read_file_bytes("tablet/room.splats") is none
  })
}

test "a splat that's left out is still checked, and warned of if it has shine" with scenarios {
  (shine, warned) = each(([F32(1); 9], "{shine_warning}"), (matte, ""))
  scenarios.run(main, autostart: false, () => {
    speck = `{"name":"the speck","low":[0,0,2],"high":[0,0,2]}`
    view = `"viewpoints":[{"from":[0,0,10],"toward":[0,0,2],"width":8,"height":8}]`
    var file = Ply([ball_row(2.0)]).with_shine([shine]).bytes()
    write_file("one.ply", file)
    expect pack_without(speck, view, "1KB", capture: "one.ply") == CommandResult {
      stdout: "the speck: 1 splat left out\n"
        + "room.splats: 0 of 1 splat, in 30 of 1,000 bytes\nview-1.png: nothing in view\n",
      stderr: warned + blind_warning(1),
    }

    file.store_le32(file.size - 4, F32.nan().bits())
    write_file("bad.ply", file)
    expect pack_without(speck, view, "1KB", capture: "bad.ply")
      == refusal("bad.ply: splat 1 has a value that isn't a usable number")
  })
}

const wrong_length = "its length doesn't match the number of splats in its header"

test "a capture with no faces is refused if it has stray bytes, or splats that aren't counted"
    with scenarios {
  with_room(() => {
    faces = "element face 0\nproperty list uchar int vertex_indices\n"
    whole = Ply(rows_of(sample.room(600))).with_element(faces).bytes()
    middle = whole.size - 300 * 56
    write_file(
      "bad.ply",
      each(
        whole[..middle] + [0, 0, 0, 0] + whole[middle..],
        whole + [0, 0, 0, 0],
        whole.replace("vertex 600", "vertex 400"),
      ),
    )

    expect pack_into("2KB", "bad.ply") == refusal("bad.ply: {wrong_length}")
    expect read_file_bytes("tablet/room.splats") is none
  })
}

const front_json = `"viewpoints":[{"from":[0,0,10],"toward":[0,0,2],"width":8,"height":8}]`

test "a capture's faces and camera are ignored, but not if they're cut short" with scenarios {
  scenarios.run(main, autostart: false, () => {
    lines = "element face 2\nproperty list uchar int vertex_indices\n"
      + "element camera 1\nproperty float focal\nproperty uchar kind\n"
    tail = concat([[3], [0; 12], [4], [0; 16], [0, 0, 0, 0x41, 1]])
    mesh = Ply([ball_row(2.0)]).with_element(lines, tail).bytes()
    write_file("mesh.ply", mesh)
    write_file("short.ply", mesh[..mesh.size - 9] + mesh[mesh.size - 5..])
    write_file("tour.json", "\{{front_json}}")
    expect pack_into("30", "short.ply", "tour.json") == refusal("short.ply: {wrong_length}")
    expect pack_into("30", "mesh.ply", "tour.json") == CommandResult {
      stdout: "room.splats: 0 of 1 splat, in 30 of 30 bytes\nview-1.png: 22.3 dB\n",
    }
  })
}

fn bright_warning(name: Str, count: Str) -> Text {
  "splatpack: warning: {name} has {count} too bright to store exactly\n"
}

test "a keepsake that's too bright gets a warning, even if the budget is then refused"
    with scenarios {
  scenarios.run(main, autostart: false, () => {
    rows = [ball_row(2.0, red: 32.0), ball_row(2.0), ball_row(8.0, red: 32.0)]
    write_file("lamp.ply", Ply(rows).bytes())
    lamp = `"keepsakes":[{"name":"the lamp","low":[-1,-1,1],"high":[1,1,3]}]`
    write_file("tour.json", "\{{front_json},{lamp}}")
    warned = bright_warning("the lamp", "1 splat")
    packed = pack_into("1KB", "lamp.ply", "tour.json")
    expect packed.exit_code == 0 and packed.stderr == warned

    refused = pack_into("0", "lamp.ply", "tour.json")
    expect refused.exit_code == 1 and refused.stdout == "the lamp: 2 splats protected\n"
    expect refused.stderr.starts_with(warned + "splatpack: the protected regions alone need")
  })
}

table Glow      | shade: F32 {
  dim           | 0.5
  just_fits     | 3.999
  a_little_over | 4.01
  dazzling      | 1e30
}

// It goes by what comes back from the file, and knows nothing of the limit.
test "each keepsake's warning counts just the splats that come back dimmer" (
  glows: List<[Glow; 3]>,
  seed: Int,
  boxes: [Box; 3],
) with scenarios {
  var cloud = fixtures.cloud(min(glows.size, 40), seed)
  for i in 0..cloud.size {
    cloud[i].color = vectors.vec3(glows[i][0].shade, glows[i][1].shade, glows[i][2].shade)
  }

  var marked = List<tour.Region>()
  for i, box in boxes { marked.push(box.region("lamp {i}")) }
  view = square_view([0.0, 0.0, 3.0], [0.0, 0.0, 0.0], side: 1)
  scenarios.run(main, autostart: false, () => {
    write_file("lamps.ply", ply.encode(cloud))
    write_file("tour.json", tour.encode(Tour { viewpoints: [view], keepsakes: marked }))
    outcome = pack_into("1MB", "lamps.ply", "tour.json")
    unpacked = scene.unpack(bytes_of("tablet/room.splats"))
    dimmed = cloud.filter(splat => {
      kept = unpacked.min_by(one => fixtures.distance_moved(splat, one)) else panic("it's lost")
      (splat.color - kept.color).max_abs_component() >= 1.0 / 255.0
    })

    var wanted = ""
    for i, box in boxes {
      count = dimmed.count(splat => box.holds(splat))
      if count > 0 { wanted.add(bright_warning("lamp {i}", splat_count(count))) }
    }

    warnings = outcome.stderr.lines().filter(line => line.contains("too bright"))
    expect warnings.map(line => "{line}\n").join("") == wanted
  })
}
