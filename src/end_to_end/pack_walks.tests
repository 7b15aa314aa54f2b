// A walk's line and picture are those of its worst look.
import server/scenarios { CommandResult }
import ../fixtures { looks_north }
import ../main {
  bytes_of, doorway, painting, picture_from, run_pack, warning, with_empty_disk, with_sample,
  write_capture, write_tour,
}
import ../picture { Picture }
import ../ply
import ../ply_builder { Ply, ball_row, matte }
import ../tour { Tour, Viewpoint }
import ../walk { Walk }

with scenarios

test "a walk's line follows the views', and its picture is of the look that it names" {
  with_sample(2000, () => {
    corner = Walk { path: [[-1.5, 1.5, 1.25], [1.5, 1.5, 1.25], [1.5, 1.5, -0.75]], pixels: 32 }
    write_tour(Tour { viewpoints: [doorway], walks: [corner], keepsakes: [painting] })
    expect run_pack("8KB") == CommandResult {
      stdout: "the painting: 44 splats protected\n"
        + "room.splats: 1,097 of 2,000 splats, in 7,971 of 8,000 bytes\nview-1.png: 36.3 dB\n"
        + "walk-1.png: 6 stops, at worst 25.7 dB, at stop 4 looking behind\n",
    }

    behind = looks_north([1.5, 1.5, 1.25], 32)[2]
    expect bytes_of("tablet/walk-1.png") == picture_from(behind)
  })
}

test "a tour of walks alone, whose worst look may be between two stops" {
  with_sample(2000, () => {
    there_and_back = Walk {
      path: [[-1.5, 1.5, 1.0], [1.5, 1.5, 1.0], [-1.0, 1.5, 1.0]],
      step: 4.0,
      pixels: 24,
    }

    upside_down = Walk {
      path: [[1.5, 1.0, 1.5], [1.5, 2.0, -1.5]],
      step: 2.0,
      up: [0.0, -1.0, 0.0],
      pixels: 16,
    }

    write_tour(Tour { walks: [there_and_back, upside_down] })
    expect run_pack("5KB") == CommandResult {
      stdout: "room.splats: 744 of 2,000 splats, in 4,989 of 5,000 bytes\n"
        + "walk-1.png: 3 stops, at worst 26.8 dB, at stop 3 looking down\n"
        + "walk-2.png: 3 stops, at worst 19.6 dB, between stops 2 and 3 looking behind\n",
    }

    down = Viewpoint { ..looks_north([-1.0, 1.5, 1.0], 24)[5], up: [-1.0, 0.0, 0.0] }
    behind = Viewpoint { ..looks_north([1.5, 1.75, -0.75], 16)[2], up: [0.0, -1.0, 0.0] }
    expect bytes_of("tablet/walk-1.png") == picture_from(down)
    expect bytes_of("tablet/walk-2.png") == picture_from(behind)
  })
}

test "looks that tie, that see nothing, and that are identical" {
  with_empty_disk(() => {
    write_capture(Ply([ball_row(2.0, logit: 2.0)]).with_shine([matte]).bytes())
    write_tour(Tour {
      walks: [
        Walk { path: [[0.0, 0.0, 0.0], [0.0, 0.0, 0.5]], pixels: 1 },
        Walk { path: [[0.5, 0.0, -4.0], [0.5, 0.0, -2.0]], pixels: 8 },
        Walk { path: [[2.5, 0.0, -5.0], [2.5, 0.0, -4.5]], pixels: 1 },
      ],
    })

    expect run_pack("1KB") == CommandResult {
      stdout: "room.splats: 1 of 1 splat, in 53 of 1,000 bytes\n"
        + "walk-1.png: 2 stops, at worst 52.9 dB, at stop 1 looking ahead\n"
        + "walk-2.png: 3 stops, at worst 61.9 dB, at stop 3 looking ahead\n"
        + "walk-3.png: 2 stops, identical\n",
    }

    // Walking away from the splat, the first look that sees it is behind.
    write_tour(Tour { walks: [Walk { path: [[2.5, 0.0, -4.5], [2.5, 0.0, -5.0]], pixels: 1 }] })
    expect run_pack("1KB").stdout.ends_with("2 stops, identical\n")
    behind = looks_north([2.5, 0.0, -4.5], 1)[2]
    expect bytes_of("tablet/walk-1.png") == picture_from(behind)
  })
}

test "a walk that sees nothing gets a warning, in a tour of 500 stops" {
  with_empty_disk(() => {
    write_capture(ply.encode([]))
    write_tour(Tour {
      walks: [
        Walk { path: [[0.0, 0.0, 0.0], [0.3, 0.0, 0.0]], step: 0.1, pixels: 1 },
        Walk { path: [[0.0, 0.0, 0.0], [0.0, 0.0, 495.0]], pixels: 1 },
      ],
    })

    expect run_pack("1KB") == CommandResult {
      stdout: "room.splats: 0 of 0 splats, in 30 of 1,000 bytes\n"
        + "walk-1.png: 4 stops, nothing in view\nwalk-2.png: 496 stops, nothing in view\n",
      stderr: warning("walk 1 sees nothing of the capture")
        + warning("walk 2 sees nothing of the capture"),
    }

    black = Picture { width: 3, height: 1, bytes: List.filled(9, 0) }
    expect bytes_of("tablet/walk-2.png") == black.to_png()
  })
}
