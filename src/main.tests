// Helpers for the tests in end_to_end/, which run the real main on a simulated machine. That folder
// has a file for each subject.
//
// A test starts with `with_empty_disk` or `with_sample`, saves its inputs by `write_capture` and
// `write_tour`, and calls `run_pack`. A tour is a value, and is typed as JSON only by a test that's
// about its text. ply_builder.tests makes unusual captures.
import server/scenarios { CommandResult, read_file_bytes, run_command, write_file }
import ./camera { Camera }
import ./picture
import ./render
import ./splat { Splat }
import ./tour { Point, Region, Side, Tour, Viewpoint }
import ./walk { Walk }

// Running the command

pub const capture_path = "home/room.ply"
pub const tour_path = "home/tour.json"

pub fn with_empty_disk(commands: fn()) { scenarios.run(main, autostart: false, commands) }

// The capture is a sample room of this many splats, and the tour is `small_tour`.
pub fn with_sample(splats: Size, commands: fn()) {
  with_empty_disk(() => {
    write_capture(ply.encode(sample.room(splats)))
    write_tour(small_tour)
    commands()
  })
}

pub fn write_capture(file: [u8]) { write_file(capture_path, file) }

pub fn write_tour(value: Tour, path: Str = tour_path) { write_file(path, tour.encode(value)) }

pub fn run_pack(
  budget: Str,
  capture_file: Str = capture_path,
  tour_file: Str = tour_path,
  out: Str = "tablet",
) -> CommandResult {
  run_command("pack {capture_file} --tour {tour_file} --budget {budget} --out {out}")
}

// Checking what it did

pub fn bytes_of(path: Str) -> List<u8> { read_file_bytes(path) else panic("{path} is missing") }

pub fn all_files() -> Map<Text, List<u8>> { scenarios.main_host().edit_disk(disk => disk.files) }

pub fn packed_splats() -> List<Splat> { scene.unpack(bytes_of("tablet/room.splats")) }

pub fn draw_capture(view: Viewpoint) -> picture.Picture {
  render.draw(Camera(view), ply.decode(bytes_of(capture_path)).splats)
}

pub fn draw_packed(view: Viewpoint) -> picture.Picture {
  render.draw(Camera(view), packed_splats())
}

// Returns the picture that compares the capture with the packed file, as they are on the disk now.
pub fn picture_from(view: Viewpoint) -> List<u8> {
  picture.comparison(draw_capture(view), draw_packed(view)).to_png()
}

pub fn lines_where(output: Str, is_kept: fn(Str) -> Bool) -> Text {
  output.lines().filter(line => is_kept(line)).map(line => "{line}\n").join("")
}

pub fn count_of_splats(count: Int) -> Text {
  if count == 1 { "1 splat" } else { "{count} splats" }
}

pub fn refusal(message: Str) -> CommandResult {
  CommandResult { exit_code: 2, stderr: "splatpack: {message}\n" }
}

pub fn warning(message: Str) -> Text { "splatpack: warning: {message}\n" }

pub fn blind_warning(number: Int) -> Text {
  warning("viewpoint {number} sees nothing of the capture")
}

pub const shine_warning =
  warning("the capture's shine isn't kept, and the decibels don't count its loss")

// Tours, and their parts

// The sample's tour, with just two tiny pictures.
pub const small_tour = Tour {
  ..sample.room_tour(),
  viewpoints: sample.room_tour().viewpoints[..2]
    .map(view => Viewpoint { ..view, width: 24, height: 16 }),
}

// The same, with a walk of two stops.
pub const walking_tour = Tour {
  ..small_tour,
  walks: [Walk { path: [[0.0, 1.5, 1.0], [0.0, 1.5, 0.0]], pixels: 6 }],
}

// These are for the sample room, whose attic is empty.
pub const doorway = Viewpoint {
  from: [0.2, 1.5, 1.8],
  toward: [0.0, 1.0, -2.0],
  width: 64,
  height: 48,
}

pub const painting = Region {
  name: "the painting",
  low: [-0.6, 1.25, -1.95],
  high: [0.6, 2.1, -1.85],
}

pub const attic = Region { name: "the attic", low: [0.0, 50.0, 0.0], high: [1.0, 51.0, 1.0] }
pub const everything = Region { name: "everything", low: [-99.0; 3], high: [99.0; 3] }

pub fn square_view(from: Point, toward: Point, side: Side = 8) -> Viewpoint {
  Viewpoint { from, toward, width: side, height: side }
}

// It faces the splat of `ball_row(2.0)`.
pub const front = square_view([0.0, 0.0, 10.0], [0.0, 0.0, 2.0])

// Values to generate

pub type Budget = Int where 0 <= it <= 700

// A box on a grid of half units, so that boxes often overlap each other and have splats in them.
pub type Box { low: [Step; 3], size: [Step; 3] }
type Step = Int where 0 <= it <= 4

pub fn Box.region(self, name: Str) -> Region {
  var low: Point = [0.0; 3], high: Point = [0.0; 3]
  for k in 0..3 {
    low[k] = F32(@low[k]) / 2.0 - 1.5
    high[k] = F32(@low[k] + @size[k]) / 2.0 - 1.0
  }

  Region { name, low, high }
}

// This is a model, so it doesn't ask the region.
pub fn Box.holds(self, splat: Splat) -> Bool {
  at = [splat.position.x, splat.position.y, splat.position.z]
  [0, 1, 2].all(k => F32(@low[k] - 3) <= 2.0 * at[k] <= F32(@low[k] + @size[k] - 2))
}
