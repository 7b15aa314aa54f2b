// A splat that's left out has no effect, each box gets a line, and a keepsake outranks a box.
import server/scenarios { CommandResult, read_file_bytes, write_file }
import ../fixtures
import ../main {
  Box, Budget, blind_warning, doorway, everything, front, lines_where, packed_splats, painting,
  refusal, run_pack, shine_warning, count_of_splats, square_view, tour_path, warning,
  with_empty_disk, with_sample, write_capture, write_tour,
}
import ../ply
import ../ply_builder { Ply, ball_row, matte }
import ../tour { Region, Tour }
import ../walk { Walk }

with scenarios

const with_painting = Tour { viewpoints: [doorway], keepsakes: [painting] }
const table_box = Region { name: "the table", low: [-0.6, 0.1, -0.4], high: [0.6, 0.6, 0.4] }

fn without_cartons(output: Str) -> Text {
  lines_where(output, line => not line.contains("a carton"))
}

test "files, scores and refusals are those of a capture that never had what's left out" (
  seed: Int,
  boxes: [Box; 2],
  keepsake: Box,
  budget: Budget,
) {
  capture = fixtures.cloud(40, seed)
  room = capture.filter(splat => keepsake.holds(splat) or not boxes.any(box => box.holds(splat)))
  plain = Tour {
    viewpoints: [square_view([0.0, 0.0, 3.0], [0.0, 0.0, 0.0], side: 16)],
    walks: [Walk { path: [[0.0, 0.0, 1.0], [0.0, 0.0, 0.0]], pixels: 4 }],
    keepsakes: [keepsake.region("a vase")],
  }

  with_empty_disk(() => {
    write_capture(ply.encode(capture))
    write_tour(Tour { ..plain, leave_out: boxes.map(box => box.region("a carton")) })
    got = run_pack("{budget}", out: "got")

    write_capture(ply.encode(room))
    write_tour(plain)
    expected = run_pack("{budget}", out: "expected")

    expect got.exit_code == expected.exit_code
    expect without_cartons(got.stderr) == expected.stderr
    expect without_cartons(got.stdout)
      == expected.stdout.replace(" of {count_of_splats(room.size)}, ", " of 40 splats, ")

    box_lines = boxes.filter(box => capture.any(splat => box.holds(splat))).map(box => {
      gone = capture.count(splat => box.holds(splat) and not keepsake.holds(splat))
      "a carton: {count_of_splats(gone)} left out\n"
    })

    expect lines_where(got.stdout, line => line.starts_with("a carton")) == box_lines.join("")
    for name in ["room.splats", "view-1.png", "walk-1.png"] {
      expect read_file_bytes("got/{name}") == read_file_bytes("expected/{name}")
    }
  })
}

test "a box's line follows the keepsakes'" {
  with_sample(2000, () => {
    write_tour(Tour { ..with_painting, leave_out: [table_box] })
    expect run_pack("8KB") == CommandResult {
      stdout: "the painting: 44 splats protected\nthe table: 26 splats left out\n"
        + "room.splats: 1,121 of 2,000 splats, in 7,975 of 8,000 bytes\nview-1.png: 39.8 dB\n",
    }
  })
}

// It's typed, since a tour that's written from a value has no empty lists.
test "an empty list of boxes adds nothing" {
  with_sample(2000, () => {
    typed = `
      {"viewpoints": [{"from": [0.2,1.5,1.8], "toward": [0,1,-2], "width": 64, "height": 48}],
       "keepsakes": [{"name": "the painting", "low": [-0.6,1.25,-1.95], "high": [0.6,2.1,-1.85]}],
       "leave_out": []}
      `
    write_file(tour_path, typed)
    expect run_pack("8KB") == CommandResult {
      stdout: "the painting: 44 splats protected\n"
        + "room.splats: 1,120 of 2,000 splats, in 7,983 of 8,000 bytes\nview-1.png: 39.7 dB\n",
    }
  })
}

test "a splat in two boxes counts in both, and an empty box gets a warning" {
  with_sample(2000, () => {
    rug = Region { name: "the rug", low: [-1.4, 0.03, -1.0], high: [1.4, 0.45, 1.1] }
    shed = Region { name: "the shed", low: [20.0, 0.0, 20.0], high: [22.0, 2.0, 22.0] }
    across = Walk { path: [[-1.5, 1.5, 1.0], [1.5, 1.5, 1.0]], step: 2.0, pixels: 24 }
    write_tour(Tour { walks: [across], leave_out: [rug, shed, table_box] })
    expect run_pack("6KB") == CommandResult {
      stdout: "the rug: 137 splats left out\nthe table: 26 splats left out\n"
        + "room.splats: 811 of 2,000 splats, in 5,987 of 6,000 bytes\n"
        + "walk-1.png: 3 stops, at worst 25.3 dB, at stop 2 looking left\n",
      stderr: warning("no splat is inside the shed, so it leaves nothing out"),
    }
  })
}

test "a box gets its line even if the budget is refused, and the budget that's named works" {
  with_sample(2000, () => {
    bookcase = Region { name: "the bookcase", low: [2.0, 0.05, -1.3], high: [2.45, 2.0, 0.5] }
    write_tour(Tour { ..with_painting, leave_out: [bookcase] })
    expect run_pack("100") == CommandResult {
      exit_code: 1,
      stdout: "the painting: 44 splats protected\nthe bookcase: 247 splats left out\n",
      stderr: "splatpack: the protected regions alone need 700 bytes, for 44 splats, "
        + "but the budget is 100\n",
    }

    expect run_pack("700").exit_code == 0
  })
}

test "leaving out the whole room gives a file with no splats" {
  with_sample(2000, () => {
    write_tour(Tour { viewpoints: [doorway], leave_out: [everything] })
    expect run_pack("1KB") == CommandResult {
      stdout: "everything: 2,000 splats left out\n"
        + "room.splats: 0 of 2,000 splats, in 30 of 1,000 bytes\nview-1.png: nothing in view\n",
      stderr: blind_warning(1),
    }

    expect packed_splats().is_empty()
  })
}

test "a keepsake's splats are never left out, and a box that covers them is warned of" {
  with_sample(2000, () => {
    canvas = Region { ..painting, name: "the canvas" }
    write_tour(Tour { ..with_painting, leave_out: [everything, canvas] })
    outcome = run_pack("8KB")
    expect outcome.exit_code == 0 and packed_splats().size == 44
    expect outcome.stdout.starts_with(
      "the painting: 44 splats protected\neverything: 1,956 splats left out\n"
        + "the canvas: 0 splats left out\nroom.splats: 44 of 2,000 splats, "
    )

    expect outcome.stderr
      == warning("keepsakes protect 44 splats inside everything from being left out")
        + warning("keepsakes protect 44 splats inside the canvas from being left out")
  })
}

test "a splat that's left out is still checked, and warned of if it has shine" {
  (shine, warned) = each(([F32(1); 9], "{shine_warning}"), (matte, ""))
  with_empty_disk(() => {
    speck = Region { name: "the speck", low: [0.0, 0.0, 2.0], high: [0.0, 0.0, 2.0] }
    write_tour(Tour { viewpoints: [front], leave_out: [speck] })
    var row = ball_row(2.0)
    write_capture(Ply([row]).with_shine([shine]).bytes())
    expect run_pack("1KB") == CommandResult {
      stdout: "the speck: 1 splat left out\n"
        + "room.splats: 0 of 1 splat, in 30 of 1,000 bytes\nview-1.png: nothing in view\n",
      stderr: warned + blind_warning(1),
    }

    row[13] = F32.nan()
    write_capture(Ply([row]).with_shine([shine]).bytes())
    expect run_pack("1KB")
      == refusal("home/room.ply: splat 1 has a value that isn't a usable number")
  })
}
