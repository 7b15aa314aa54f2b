// How `pack` reads its inputs: what it refuses, and when it warns of shine.
import server/scenarios { CommandResult, read_file_bytes, write_file }
import ../fixtures
import ../main {
  all_files, bytes_of, front, refusal, run_pack, shine_warning, square_view, tour_path,
  with_empty_disk, with_sample, write_capture, write_tour,
}
import ../ply_builder { Ply, Shine, ball_row, matte, rows_of }
import ../sample
import ../tour { Region, Tour }

with scenarios

// Mistakes. A bad tour can't be a value, so these are typed.

test "mistakes in pack's inputs are explained" {
  with_sample(600, () => {
    expect run_pack("lots") == refusal("--budget must be a size, such as 750000, 750KB or 8MiB")
    expect run_pack("1KB", capture_file: tour_path)
      == refusal("home/tour.json: it isn't a PLY file")
    write_file(tour_path, `{"viewpoints": []}`)
    expect run_pack("1KB") == refusal("home/tour.json: needs at least one viewpoint or walk")
  })
}

const too_many_stops = `
  {"walks": [{"path": [[0,0,0], [0.301,0,0]], "step": 0.1, "pixels": 1},
             {"path": [[0,0,0], [0,0,495]], "pixels": 1}]}
  `

const upward_leg = `{"walks": [{"path": [[0,0,0], [1,0,0], [1,2,0]], "pixels": 1}]}`

const upside_down_box = `
  {"viewpoints": [{"from": [0.2,1.5,1.8], "toward": [0,1,-2], "width": 64, "height": 48}],
   "keepsakes": [{"name": "the ball", "low": [-1,-1,1], "high": [1,1,3]}],
   "leave_out": [{"name": "the table", "low": [-0.6,0.7,-0.4], "high": [0.6,0.6,0.4]}]}
  `

test "a bad walk or box is refused before anything is printed or written" {
  (typed, message) = each(
    (too_many_stops, "a tour can have at most 500 stops"),
    (upward_leg, `"walks[0]": each leg must have a length, and not run along up`),
    (upside_down_box, `"leave_out[0]": low is above high`),
  )

  with_empty_disk(() => {
    write_capture(Ply([ball_row(2.0)]).with_shine([[1.0; 9]]).bytes())
    write_file(tour_path, typed)
    write_file("tablet/walk-1.png", "old")
    before = all_files()
    expect run_pack("1KB") == refusal("home/tour.json: {message}")
    expect all_files() == before
  })
}

test "a bad capture is refused with its line or its splat, and nothing is written" {
  var unturned = ball_row(2.0)
  unturned[10] = 0.0  // Its rotation is now all zeros.
  (capture, message) = each(
    (
      Ply([ball_row(2.0)]).with_element("element face 0\nproperty half area\n"),
      "line 19 of the header isn't that of a splat capture",
    ),
    (Ply([ball_row(2.0), unturned]), "splat 2 has a value that isn't a usable number"),
  )

  with_empty_disk(() => {
    write_capture(capture.bytes())
    write_tour(Tour { viewpoints: [front] })
    write_file("tablet/view-1.png", "old")
    before = all_files()
    expect run_pack("1KB") == refusal("home/room.ply: {message}")
    expect all_files() == before
  })
}

// A capture ends where its header says

const wrong_length =
  refusal("home/room.ply: its length doesn't match the number of splats in its header")

test "a capture with no faces is refused if it has stray bytes, or splats that aren't counted" {
  with_sample(600, () => {
    faces = "element face 0\nproperty list uchar int vertex_indices\n"
    whole = Ply(rows_of(sample.room(600))).with_element(faces).bytes()
    middle = whole.size - 300 * 56
    write_capture(
      each(
        whole[..middle] + [0, 0, 0, 0] + whole[middle..],
        whole + [0, 0, 0, 0],
        whole.replace("vertex 600", "vertex 400"),
      )
    )

    expect run_pack("2KB") == wrong_length
    expect read_file_bytes("tablet/room.splats") is none
  })
}

test "a capture's faces and camera are ignored, but not if they're cut short" {
  with_empty_disk(() => {
    faces = "element face 2\nproperty list uchar int vertex_indices\n"
    camera = "element camera 1\nproperty float focal\nproperty uchar kind\n"
    mesh = Ply([ball_row(2.0)])
      .with_element(faces, concat([[3], [0; 12], [4], [0; 16]]))
      .with_element(camera, [0, 0, 0, 0x41, 1])
      .bytes()
    write_tour(Tour { viewpoints: [front] })
    write_capture(mesh[..mesh.size - 9] + mesh[mesh.size - 5..])
    expect run_pack("30") == wrong_length

    write_capture(mesh)
    expect run_pack("30") == CommandResult {
      stdout: "room.splats: 0 of 1 splat, in 30 of 30 bytes\nview-1.png: 22.3 dB\n",
    }
  })
}

// Shine

test "shine gets one warning, even if the budget is then refused" {
  with_empty_disk(() => {
    polished: Shine = [0.0, 0.0, 0.0, 0.0, 0.0, 0.0, 0.0, 0.0, 0.5]
    rows = [ball_row(2.0, logit: 2.0), ball_row(8.0, logit: 2.0)]
    write_capture(Ply(rows).with_shine([matte, polished]).bytes())
    vase = Region { name: "the vase", low: [-1.0, -1.0, 1.0], high: [1.0, 1.0, 3.0] }
    view = square_view([0.0, 0.0, 0.0], [0.0, 0.0, 1.0])
    write_tour(Tour { viewpoints: [view], keepsakes: [vase] })
    expect run_pack("1KB") == CommandResult {
      stdout: "the vase: 1 splat protected\nroom.splats: 2 of 2 splats, in 82 of 1,000 bytes\n"
        + "view-1.png: 53.1 dB\n",
      stderr: shine_warning,
    }

    refused = run_pack("0")
    expect refused.exit_code == 1 and refused.stdout == "the vase: 1 splat protected\n"
    expect refused.stderr.starts_with(shine_warning + "splatpack: the protected regions alone need")
  })
}

// Types of number that a PLY has.
table Number | size: Size | is_float: Bool {
  char       | 1          | false
  ushort     | 2          | false
  int        | 4          | false
  float      | 4          | true
  float32    | 4          | true
  double     | 8          | true
  float64    | 8          | true
}

// For an integer, the negative zero's bits are a number like any other.
type Value = zero | negative_zero | least | negative | nan

fn Value.bytes(self, number: Number) -> List<u8> {
  sign = u64(1) << (8 * number.size - 1)
  bits = match self {
    :zero => u64(0)
    :negative_zero => sign
    :least => 1
    :negative => sign | (sign >> 1)
    :nan => sign - 1
  }

  copy bits.le_bytes()[..number.size]
}

// A property that a capture of two splats has besides the usual ones.
type ExtraProperty { name: PropertyName, number: Number, values: [Value; 2] }
type PropertyName = f_rest_0 | f_rest_44 | nx | f_rested

fn ExtraProperty.is_shiny(self) -> Bool {
  @name is :f_rest_0 | :f_rest_44
    and not @values.all(value => value is :zero or (value is :negative_zero and @number.is_float))
}

test "there's a warning exactly when an f_rest_ value isn't zero" (extras: List<ExtraProperty>) {
  with_empty_disk(() => {
    write_tour(Tour { viewpoints: [square_view([0.0, 0.0, -4.0], [0.0, 0.0, 0.0])] })
    var capture = Ply(rows_of(fixtures.cloud(2, 0)))
    write_capture(capture.bytes())
    plain = run_pack("1KB")
    file = bytes_of("tablet/room.splats")

    for extra in extras {
      values = extra.values.flat_map(value => value.bytes(extra.number))
      capture = capture.with_property("{extra.number.name} {extra.name.name}", values)
    }

    write_capture(capture.bytes())
    is_shiny = extras.any(extra => extra.is_shiny())
    expect run_pack("1KB")
      == CommandResult { stdout: plain.stdout, stderr: if is_shiny { shine_warning } else { "" } }
    expect bytes_of("tablet/room.splats") == file
  })
}
