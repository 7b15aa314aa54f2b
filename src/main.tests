// Helpers for the tests in end_to_end/, which run the real main on a simulated machine. That folder
// has a file for each subject.
//
// A test starts with `with_empty_disk` or `with_sample`, saves its inputs by `write_capture` and
// `write_tour`, and calls `run_pack`. A tour is a value, and is typed as JSON only by a test that's
// about its text. ply_builder.tests makes unusual captures.
import server/scenarios {
  CommandResult, check_concurrent, read_file, read_file_bytes, run_command, write_file,
}
import ./fixtures
import ./ply_builder { Ply, Shine, ball_row, matte, rows_of }
import ./tour { Point, Region, Side, Viewpoint }

// Running the command

pub const capture_path = "home/room.ply"
pub const tour_path = "home/tour.json"

pub fn with_empty_disk(commands: fn()) { scenarios.run(main, autostart: false, commands) }

// The capture is a sample room of this many splats, and the tour is `small_tour`.
pub fn with_sample(splats: Size, commands: fn()) {
  with_empty_disk(() => {
    expect run_command("sample --out home --splats {splats}") == CommandResult {}
    write_tour(small_tour)
    commands()
  })
}

pub fn write_capture(file: [u8]) { write_file(capture_path, file) }

pub fn write_tour(value: Tour, path: Str = tour_path) { write_file(path, tour.encode(value)) }

pub fn run_pack(
  budget: Str,
  capture_file: Str = capture_path,
  tour_file: Str = tour_path,
  out: Str = "tablet",
) -> CommandResult {
  run_command("pack {capture_file} --tour {tour_file} --budget {budget} --out {out}")
}

// Checking what it did

pub fn bytes_of(path: Str) -> List<u8> { read_file_bytes(path) else panic("{path} is missing") }

pub fn all_files() -> Map<Text, List<u8>> { scenarios.main_host().edit_disk(disk => disk.files) }

pub fn packed_splats() -> List<Splat> { scene.unpack(bytes_of("tablet/room.splats")) }

pub fn draw_capture(view: Viewpoint) -> picture.Picture {
  render.draw(Camera(view), ply.decode(bytes_of(capture_path)))
}

pub fn draw_packed(view: Viewpoint) -> picture.Picture {
  render.draw(Camera(view), packed_splats())
}

// Returns the picture that compares the capture with the packed file, as they are on the disk now.
pub fn picture_from(view: Viewpoint) -> List<u8> {
  picture.comparison(draw_capture(view), draw_packed(view)).to_png()
}

pub fn lines_where(output: Str, is_kept: fn(Str) -> Bool) -> Text {
  output.lines().filter(line => is_kept(line)).map(line => "{line}\n").join("")
}

pub fn splats_text(count: Int) -> Text {
  if count == 1 { "1 splat" } else { "{count} splats" }
}

pub fn refusal(message: Str) -> CommandResult {
  CommandResult { exit_code: 2, stderr: "splatpack: {message}\n" }
}

pub fn warning(message: Str) -> Text { "splatpack: warning: {message}\n" }

pub fn blind_warning(number: Int) -> Text {
  warning("viewpoint {number} sees nothing of the capture")
}

pub const shine_warning =
  warning("the capture's shine isn't kept, and the decibels don't count its loss")

// Tours, and their parts

// The sample's tour, with just two tiny pictures.
pub const small_tour = Tour {
  ..sample.room_tour(),
  viewpoints: sample.room_tour().viewpoints[..2]
    .map(view => Viewpoint { ..view, width: 24, height: 16 }),
}

// The same, with a walk of two stops.
pub const walking_tour = Tour {
  ..small_tour,
  walks: [Walk { path: [[0.0, 1.5, 1.0], [0.0, 1.5, 0.0]], pixels: 6 }],
}

// These are for the sample room, whose attic is empty.
pub const doorway = Viewpoint {
  from: [0.2, 1.5, 1.8],
  toward: [0.0, 1.0, -2.0],
  width: 64,
  height: 48,
}

pub const painting = Region {
  name: "the painting",
  low: [-0.6, 1.25, -1.95],
  high: [0.6, 2.1, -1.85],
}

pub const attic = Region { name: "the attic", low: [0.0, 50.0, 0.0], high: [1.0, 51.0, 1.0] }
pub const everything = Region { name: "everything", low: [-99.0; 3], high: [99.0; 3] }

pub fn square_view(from: Point, toward: Point, side: Side = 8) -> Viewpoint {
  Viewpoint { from, toward, width: side, height: side }
}

// It faces the splat of `ball_row(2.0)`.
pub const front = square_view([0.0, 0.0, 10.0], [0.0, 0.0, 2.0])

// Values to generate

pub type Budget = Int where 0 <= it <= 700

// A box on a grid of half units, so that boxes often overlap each other and have splats in them.
pub type Box { low: [Step; 3], size: [Step; 3] }
type Step = Int where 0 <= it <= 4

pub fn Box.region(self, name: Str) -> Region {
  var low: Point = [0.0; 3], high: Point = [0.0; 3]
  for k in 0..3 {
    low[k] = F32(@low[k]) / 2.0 - 1.5
    high[k] = F32(@low[k] + @size[k]) / 2.0 - 1.0
  }

  Region { name, low, high }
}

// This is a model, so it doesn't ask the region.
pub fn Box.holds(self, splat: Splat) -> Bool {
  at = [splat.position.x, splat.position.y, splat.position.z]
  [0, 1, 2].all(k => F32(@low[k] - 3) <= 2.0 * at[k] <= F32(@low[k] + @size[k] - 2))
}

// The tests that haven't moved yet

fn write_views(path: Str, viewpoints: [Viewpoint]) {
  write_tour(Tour { viewpoints: copy viewpoints }, path)
}

// Runs the commands on a machine that has a small sample room in the folder `home`.
fn with_room(commands: fn()) {
  scenarios.run(main, autostart: false, () => {
    expect run_command("sample --out home --splats 600") == CommandResult {}
    write_file("small.json", tour.encode(small_tour))
    write_file("walking.json", tour.encode(walking_tour))
    commands()
  })
}

fn pack_into(
  budget: Str,
  capture: Str = "home/room.ply",
  plan: Str = "small.json",
) -> CommandResult {
  run_command("pack {capture} --tour {plan} --budget {budget} --out tablet")
}

test "mistakes in pack's inputs are explained" with scenarios {
  with_room(() => {
    expect pack_into("lots") == refusal("--budget must be a size, such as 750000, 750KB or 8MiB")
    expect pack_into("1KB", capture: "small.json") == refusal("small.json: it isn't a PLY file")
    write_file("none.json", `{"viewpoints": []}`)
    expect pack_into("1KB", plan: "none.json")
      == refusal("none.json: needs at least one viewpoint or walk")
  })
}

test "shine gets one warning, even if the budget is then refused" with scenarios {
  scenarios.run(main, autostart: false, () => {
    polished: Shine = [0.0, 0.0, 0.0, 0.0, 0.0, 0.0, 0.0, 0.0, 0.5]
    rows = [ball_row(2.0, logit: 2.0), ball_row(8.0, logit: 2.0)]
    write_file("shiny.ply", Ply(rows).with_shine([matte, polished]).bytes())
    vase = tour.Region { name: "the vase", low: [-1.0, -1.0, 1.0], high: [1.0, 1.0, 3.0] }
    view = square_view([0.0, 0.0, 0.0], [0.0, 0.0, 1.0])
    write_file("tour.json", tour.encode(Tour { viewpoints: [view], keepsakes: [vase] }))
    expect pack_into("1KB", capture: "shiny.ply", plan: "tour.json") == CommandResult {
      stdout: "the vase: 1 splat protected\nroom.splats: 2 of 2 splats, in 82 of 1,000 bytes\n"
        + "view-1.png: 53.1 dB\n",
      stderr: shine_warning,
    }

    refused = pack_into("0", capture: "shiny.ply", plan: "tour.json")
    expect refused.exit_code == 1 and refused.stdout == "the vase: 1 splat protected\n"
    expect refused.stderr.starts_with(shine_warning + "splatpack: the protected regions alone need")
  })
}

// Types of number that a PLY has.
table Number | size: Size | is_float: Bool {
  char       | 1          | false
  ushort     | 2          | false
  int        | 4          | false
  float      | 4          | true
  float32    | 4          | true
  double     | 8          | true
  float64    | 8          | true
}

// For an integer, the negative zero's bits are a number like any other.
type Value = zero | negative_zero | least | negative | nan

fn Value.bytes(self, number: Number) -> List<u8> {
  sign = u64(1) << (8 * number.size - 1)
  bits = match self {
    :zero => u64(0)
    :negative_zero => sign
    :least => 1
    :negative => sign | (sign >> 1)
    :nan => sign - 1
  }

  copy bits.le_bytes()[..number.size]
}

// A property that a capture of two splats has besides the usual ones.
type ExtraProperty { name: PropertyName, number: Number, values: [Value; 2] }
type PropertyName = f_rest_0 | f_rest_44 | nx | f_rested

fn ExtraProperty.is_shiny(self) -> Bool {
  @name is :f_rest_0 | :f_rest_44
    and not @values.all(value => value is :zero or (value is :negative_zero and @number.is_float))
}

test "there's a warning exactly when an f_rest_ value isn't zero" (extras: List<ExtraProperty>)
    with scenarios {
  scenarios.run(main, autostart: false, () => {
    write_views("tour.json", [square_view([0.0, 0.0, -4.0], [0.0, 0.0, 0.0])])
    var capture = Ply(rows_of(fixtures.cloud(2, 0)))
    write_file("plain.ply", capture.bytes())
    plain = pack_into("1KB", capture: "plain.ply", plan: "tour.json")
    file = bytes_of("tablet/room.splats")

    for extra in extras {
      values = extra.values.flat_map(value => value.bytes(extra.number))
      capture = capture.with_property("{extra.number.name} {extra.name.name}", values)
    }

    write_file("extras.ply", capture.bytes())
    is_shiny = extras.any(extra => extra.is_shiny())
    expect pack_into("1KB", capture: "extras.ply", plan: "tour.json")
      == CommandResult { stdout: plain.stdout, stderr: if is_shiny { shine_warning } else { "" } }
    expect bytes_of("tablet/room.splats") == file
  })
}

test "a bad walk is refused before anything is printed or written" with scenarios {
  (walks, message) = each(
    (
      `{"path":[[0,0,0],[0.301,0,0]],"step":0.1,"pixels":1},{"path":[[0,0,0],[0,0,495]],"pixels":1}`,
      "a tour can have at most 500 stops",
    ),
    (
      `{"path":[[0,0,0],[1,0,0],[1,2,0]],"pixels":1}`,
      `"walks[0]": each leg must have a length, and not run along up`,
    ),
  )

  scenarios.run(main, autostart: false, () => {
    write_file("shiny.ply", Ply([ball_row(2.0)]).with_shine([[1.0; 9]]).bytes())
    write_file("tablet/walk-1.png", "old")
    write_file("walk.json", `{"walks":[` + walks + "]}")
    before = scenarios.main_host().edit_disk(disk => disk.files)
    expect pack_into("1KB", "shiny.ply", "walk.json") == refusal("walk.json: {message}")
    expect scenarios.main_host().edit_disk(disk => disk.files) == before
  })
}

const doorway_json =
  `"viewpoints":[{"from":[0.2,1.5,1.8],"toward":[0,1,-2],"width":64,"height":48}]`

const painting_json =
  `"keepsakes":[{"name":"the painting","low":[-0.6,1.25,-1.95],"high":[0.6,2.1,-1.85]}]`

// Runs the commands on a machine that has a sample room of 2,000 splats in the folder `home`.
fn with_larger_room(commands: fn()) {
  scenarios.run(main, autostart: false, () => {
    write_file("home/room.ply", ply.encode(sample.room(2000)))
    commands()
  })
}

// `rest` is the tour's other fields.
fn pack_without(
  boxes: Str,
  rest: Str,
  budget: Str,
  capture: Str = "home/room.ply",
) -> CommandResult {
  write_file("out.json", "\{{rest},\"leave_out\":[{boxes}]}")
  pack_into(budget, capture, plan: "out.json")
}

test "a bad box is refused before anything is printed or written" with scenarios {
  with_larger_room(() => {
    upside_down = `{"name":"the table","low":[-0.6,0.7,-0.4],"high":[0.6,0.6,0.4]}`
    expect pack_without(upside_down, "{doorway_json},{painting_json}", "8KB")
      == refusal(`out.json: "leave_out[0]": low is above high`)
    expect read_file_bytes("tablet/room.splats") is none
  })
}

const wrong_length = "its length doesn't match the number of splats in its header"

test "a capture with no faces is refused if it has stray bytes, or splats that aren't counted"
    with scenarios {
  with_room(() => {
    faces = "element face 0\nproperty list uchar int vertex_indices\n"
    whole = Ply(rows_of(sample.room(600))).with_element(faces).bytes()
    middle = whole.size - 300 * 56
    write_file(
      "bad.ply",
      each(
        whole[..middle] + [0, 0, 0, 0] + whole[middle..],
        whole + [0, 0, 0, 0],
        whole.replace("vertex 600", "vertex 400"),
      ),
    )

    expect pack_into("2KB", "bad.ply") == refusal("bad.ply: {wrong_length}")
    expect read_file_bytes("tablet/room.splats") is none
  })
}

const front_json = `"viewpoints":[{"from":[0,0,10],"toward":[0,0,2],"width":8,"height":8}]`

test "a capture's faces and camera are ignored, but not if they're cut short" with scenarios {
  scenarios.run(main, autostart: false, () => {
    lines = "element face 2\nproperty list uchar int vertex_indices\n"
      + "element camera 1\nproperty float focal\nproperty uchar kind\n"
    tail = concat([[3], [0; 12], [4], [0; 16], [0, 0, 0, 0x41, 1]])
    mesh = Ply([ball_row(2.0)]).with_element(lines, tail).bytes()
    write_file("mesh.ply", mesh)
    write_file("short.ply", mesh[..mesh.size - 9] + mesh[mesh.size - 5..])
    write_file("tour.json", "\{{front_json}}")
    expect pack_into("30", "short.ply", "tour.json") == refusal("short.ply: {wrong_length}")
    expect pack_into("30", "mesh.ply", "tour.json") == CommandResult {
      stdout: "room.splats: 0 of 1 splat, in 30 of 30 bytes\nview-1.png: 22.3 dB\n",
    }
  })
}
