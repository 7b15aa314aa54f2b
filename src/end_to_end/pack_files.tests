// What `pack` does to its folder: it never replaces an input, never leaves a picture of another
// file, and saves everything even if nobody reads its lines.
import server/scenarios {
  CommandResult, check_concurrent, read_file, read_file_bytes, run_command, write_file,
}
import ../main {
  all_files, bytes_of, capture_path, front, picture_from, refusal, run_pack, small_tour, tour_path,
  walking_tour, with_empty_disk, with_sample, write_capture, write_tour,
}
import ../ply
import ../ply_builder { Ply, ball_row }
import ../tour { Tour }

with scenarios

// Inputs are never replaced

fn replaces_input(name: Str) -> CommandResult {
  refusal("the output {name} would replace an input")
}

fn ignore_case() {
  scenarios.main_host().edit_disk(disk => { disk.ignores_case = true })
}

test "an input is never replaced" {
  name = each("room.splats", "view-1.png", "view-9.png", "walk-1.png", "walk-2.png")
  with_sample(600, () => {
    expect run_command("sample --out tablet --splats 1").exit_code == 0
    write_file("tablet/{name}", bytes_of(capture_path))
    expect run_pack("1KB", capture_file: "home/../tablet/{name}") == replaces_input(name)
    expect run_pack("1KB", tour_file: "tablet/{name}") == replaces_input(name)
    expect bytes_of("tablet/{name}") == bytes_of(capture_path)
  })
}

test "on a disk that ignores case, an input named like a picture isn't replaced" {
  with_sample(600, () => {
    ignore_case()
    write_file("tablet/View-1.png", bytes_of(capture_path))
    expect run_pack("1KB", capture_file: "tablet/View-1.png") == replaces_input("view-1.png")
    expect bytes_of("tablet/View-1.png") == bytes_of(capture_path)
    expect read_file_bytes("tablet/room.splats") is none
  })
}

test "a walk's picture doesn't replace an input either, whatever its case" {
  (name, output) = each(("walk-2.png", "walk-2.png"), ("Walk-1.png", "walk-1.png"))
  with_sample(600, () => {
    ignore_case()
    write_tour(walking_tour)
    write_file("tablet/{name}", ply.encode([]))
    before = all_files()
    expect run_pack("1KB", capture_file: "tablet/{name}") == replaces_input(output)
    expect all_files() == before
  })
}

// No picture is of another file

test "an earlier run's pictures are removed, and nothing else is" {
  with_sample(600, () => {
    expect run_pack("1KB").exit_code == 0
    for name in ["view-3.png", "view-03.png", "view-from-the-porch.png"] {
      write_file("tablet/{name}", "old")
    }

    expect run_pack("1KB").exit_code == 0
    expect read_file("tablet/view-3.png") is none
    expect read_file("tablet/view-03.png") == "old"
    expect read_file("tablet/view-from-the-porch.png") == "old"
  })
}

test "an earlier walk's picture is removed, even by a tour with no walks" {
  has_walk = each(false, true)
  with_sample(600, () => {
    if has_walk { write_tour(walking_tour) }
    mine = [
      "walk-02.png", "walk-0.png", "walk-2", "walk-view-2.png", "view-walk-2.png", "stop-2.png",
    ]
    for name in mine { write_file("tablet/{name}", "old") }
    for number in 1..=2 { write_file("tablet/walk-{number}.png", "old") }
    expect run_pack("1KB").exit_code == 0
    expect read_file_bytes("tablet/walk-2.png") is none
    expect (read_file_bytes("tablet/walk-1.png") is not none) == has_walk
    expect mine.all(name => read_file("tablet/{name}") == "old")
  })
}

test "whatever fails, no picture is of another file, and the capture is safe" {
  set_time_limit(120s)
  with_sample(40, () => {
    capture = bytes_of(capture_path)
    expect run_pack("100").exit_code == 0
    _ = simulate(() => run_pack("900"))

    expect bytes_of(capture_path) == capture
    for i, view in small_tour.viewpoints {
      expected = picture_from(view)  // This also checks that room.splats is whole.
      if read_file_bytes("tablet/view-{i + 1}.png") is some(shown) { expect shown == expected }
    }
  })
}

test "whatever fails, no walk's picture is of another file" {
  set_time_limit(120s)
  with_sample(40, () => {
    write_tour(walking_tour)
    var pairs = List<(List<u8>, List<u8>)>()
    for budget in ["900", "100"] {
      expect run_pack(budget).exit_code == 0
      pairs.push((bytes_of("tablet/room.splats"), bytes_of("tablet/walk-1.png")))
    }

    expect pairs[0].1 != pairs[1].1
    _ = simulate(() => run_pack("900"))
    if read_file_bytes("tablet/walk-1.png") is some(shown) {
      expect pairs.has((bytes_of("tablet/room.splats"), shown))
    }
  })
}

test "two packs into one folder don't mix their files" {
  set_time_limit(120s)
  second_tour = each(small_tour, walking_tour)
  with_sample(12, () => {
    write_tour(second_tour, "second.json")
    command = "pack {capture_path} --out tablet --tour"
    check_concurrent("{command} {tour_path} --budget 120", "{command} second.json --budget 900")
  })
}

// Closed output loses no file

test "whenever its output is closed, pack saves every file" {
  (chosen_tour, lines) = each((small_tour, 5), (walking_tour, 6))
  lines_read = each(0..lines)
  with_sample(600, () => {
    write_tour(chosen_tour)
    whole = run_pack("1KB")
    process = scenarios.start_command("pack {capture_path} -t {tour_path} -b 1KB -o cut")
    while process.stdout().count("\n") < lines_read { scenarios.wait(1ms) }
    process.close_output()
    expect process.wait_for_exit(10s) == if process.stdout() == whole.stdout { 0 } else { 141 }
    expect process.stderr() == ""
    for name in ["room.splats", "view-1.png", "view-2.png"] {
      expect read_file_bytes("cut/{name}") == bytes_of("tablet/{name}")
    }

    expect read_file_bytes("cut/walk-1.png") == read_file_bytes("tablet/walk-1.png")
  })
}

test "a refusal is still explained when the output is closed" {
  with_sample(600, () => {
    process = scenarios.start_command("pack {capture_path} -t {tour_path} -b 10 -o tablet")
    process.close_output()
    expect process.wait_for_exit(10s) == 1 and process.stdout() == ""
    expect process.stderr() == run_pack("10").stderr
  })
}

// A folder can be named in several ways

test "a folder that ends in /. gets its files, and its inputs are still safe" {
  with_empty_disk(() => {
    write_capture(Ply([ball_row(2.0)]).bytes())
    write_tour(Tour { viewpoints: [front] })
    expect run_pack("30", out: "tablet/.") == CommandResult {
      stdout: "room.splats: 0 of 1 splat, in 30 of 30 bytes\nview-1.png: 22.3 dB\n",
    }

    expect bytes_of("tablet/room.splats").size == 30
    write_file("tablet/room.splats", bytes_of(capture_path))
    expect run_pack("30", capture_file: "tablet/room.splats", out: "tablet/.")
      == replaces_input("room.splats")
  })
}

table Ending | text: Str {
  slash      | "/"
  dot        | "/."
}

table Start | text: Str {
  relative  | "tablet"
  here      | "."
  full      | "/tmp/tablet"
  hidden    | "a/.b"
}

type Ready = missing | has_old_picture | has_the_capture

// Returns what `pack` prints, and every file that the disk then has.
fn pack_by_name(start: Start, ending: Str, ready: Ready) -> (CommandResult, Map<Text, List<u8>>) {
  var outcome = CommandResult {}, files = Map<Text, List<u8>>()
  with_empty_disk(() => {
    capture_file: Text = if ready is :has_the_capture {
      "{start.text}/view-1.png"
    } else {
      capture_path
    }

    write_file(capture_file, Ply([ball_row(2.0)]).bytes())
    write_tour(Tour { viewpoints: [front] })
    if ready is :has_old_picture { write_file("{start.text}/view-2.png", "old") }
    outcome = run_pack("1KB", capture_file, out: "{start.text}{ending}")
    files = all_files()
  })

  (outcome, files)
}

test "however a folder's name ends, pack acts as it does for the plain name" (
  start: Start,
  endings: List<Ending>,
  ready: Ready,
) {
  plain = pack_by_name(start, "", ready)
  expect (plain.0.exit_code == 0) == (ready is not :has_the_capture)
  expect pack_by_name(start, endings.map(ending => ending.text).join(""), ready) == plain
}
