// What `pack` says of keepsakes: that they don't fit, that one is empty, or that one is dimmed.
// ../pack.tests checks that their splats come back.
import vectors { vec3 }
import server/scenarios { read_file_bytes }
import ../fixtures
import ../main {
  Box, attic, bytes_of, front, lines_where, packed_splats, run_pack, small_tour, count_of_splats,
  square_view, warning, with_empty_disk, with_sample, write_capture, write_tour,
}
import ../ply
import ../ply_builder { Ply, ball_row }
import ../tour { Region, Tour }

with scenarios

test "a budget that's too small writes nothing, and names one that works" {
  with_sample(600, () => {
    outcome = run_pack("10")
    expect outcome.exit_code == 1 and read_file_bytes("tablet/room.splats") is none
    expect outcome.stderr.starts_with("splatpack: the protected regions alone need ")
    needed = outcome.stderr.words().list()[6].to_int() else panic("expected a number")
    expect run_pack("{needed - 1}").exit_code == 1
    expect run_pack("{needed}").exit_code == 0 and bytes_of("tablet/room.splats").size == needed
  })
}

test "a keepsake with no splats in it gets a warning" {
  with_sample(600, () => {
    write_tour(Tour { ..small_tour, keepsakes: [attic] })
    expect run_pack("1KB").stderr == warning("no splat is inside the attic, so it protects nothing")
  })
}

// No keepsake is dimmed without a warning

fn bright_warning(name: Str, count: Int) -> Text {
  warning("{name} has {count_of_splats(count)} too bright to store exactly")
}

test "a keepsake that's too bright gets a warning, even if the budget is then refused" {
  with_empty_disk(() => {
    write_capture(Ply([ball_row(2.0, red: 32.0), ball_row(2.0), ball_row(8.0, red: 32.0)]).bytes())
    lamp = Region { name: "the lamp", low: [-1.0, -1.0, 1.0], high: [1.0, 1.0, 3.0] }
    write_tour(Tour { viewpoints: [front], keepsakes: [lamp] })
    warned = bright_warning("the lamp", 1)
    packed = run_pack("1KB")
    expect packed.exit_code == 0 and packed.stderr == warned

    refused = run_pack("0")
    expect refused.exit_code == 1 and refused.stdout == "the lamp: 2 splats protected\n"
    expect refused.stderr.starts_with(warned + "splatpack: the protected regions alone need")
  })
}

table Glow      | shade: F32 {
  dim           | 0.5
  just_fits     | 3.999
  a_little_over | 4.01
  dazzling      | 1e30
}

// It goes by what comes back from the file, and knows nothing of the limit.
test "each keepsake's warning counts just the splats that come back dimmer" (
  glows: List<[Glow; 3]>,
  seed: Int,
  boxes: [Box; 3],
) {
  var capture = fixtures.cloud(min(glows.size, 40), seed)
  for i in 0..capture.size {
    capture[i].color = vec3(glows[i][0].shade, glows[i][1].shade, glows[i][2].shade)
  }

  lamps = List.filled_by(boxes.size, i => boxes[i].region("lamp {i}"))
  view = square_view([0.0, 0.0, 3.0], [0.0, 0.0, 0.0], side: 1)
  with_empty_disk(() => {
    write_capture(ply.encode(capture))
    write_tour(Tour { viewpoints: [view], keepsakes: lamps })
    outcome = run_pack("1MB")
    unpacked = packed_splats()
    dimmed = capture.filter(splat => {
      kept = unpacked.min_by(one => fixtures.distance_moved(splat, one)) else panic("it's lost")
      (splat.color - kept.color).max_abs_component() >= 1.0 / 255.0
    })

    var expected = ""
    for i, box in boxes {
      count = dimmed.count(splat => box.holds(splat))
      if count > 0 { expected.add(bright_warning("lamp {i}", count)) }
    }

    expect lines_where(outcome.stderr, line => line.contains("too bright")) == expected
  })
}
