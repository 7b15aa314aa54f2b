// A viewpoint's picture, its score, and the warnings that say when the score means little.
import server/scenarios { CommandResult }
import ../fixtures
import ../main {
  Budget, blind_warning, bytes_of, doorway, draw_capture, draw_packed, front, lines_where,
  picture_from, run_pack, small_tour, square_view, warning, with_empty_disk, with_sample,
  write_capture, write_tour,
}
import ../picture { Picture }
import ../ply
import ../ply_builder { Ply, ball_row, matte }
import ../tour { Tour, Viewpoint }
import ../walk { Walk }

with scenarios

test "pack fits the budget, and its pictures show the file that it wrote" {
  with_sample(600, () => {
    outcome = run_pack("2KB")
    file = bytes_of("tablet/room.splats")
    expect outcome.exit_code == 0 and outcome.stderr == "" and 1900 <= file.size <= 2000
    expect outcome.stdout.contains("of 600 splats, in {file.size.with_commas()} of 2,000 bytes")
    for i, view in small_tour.viewpoints {
      expect draw_capture(view) != draw_packed(view)
      expect bytes_of("tablet/view-{i + 1}.png") == picture_from(view)
    }
  })
}

// A viewpoint that sees nothing

test "a viewpoint that faces away from the room gets a warning, and no score" {
  with_sample(2000, () => {
    away = Viewpoint { ..doorway, from: [0.0, 1.5, 50.0], toward: [0.0, 1.5, 90.0] }
    write_tour(Tour { viewpoints: [doorway, away] })
    expect run_pack("1MB") == CommandResult {
      stdout: "room.splats: 2,000 of 2,000 splats, in 27,735 of 1,000,000 bytes\n"
        + "view-1.png: 53.0 dB\nview-2.png: nothing in view\n",
      stderr: blind_warning(2),
    }

    black = Picture { width: 3 * 64, height: 48, bytes: List.filled(9 * 64 * 48, 0) }
    expect bytes_of("tablet/view-2.png") == black.to_png()

    write_tour(Tour { viewpoints: [away, away] })
    outcome = run_pack("1MB")
    expect outcome.exit_code == 0 and outcome.stderr == blind_warning(1) + blind_warning(2)
    expect outcome.stdout.ends_with("view-1.png: nothing in view\nview-2.png: nothing in view\n")
  })
}

test "equal pictures are identical only if they show something" {
  with_empty_disk(() => {
    write_capture(Ply([ball_row(2.0, logit: 2.0)]).with_shine([matte]).bytes())
    write_tour(Tour {
      viewpoints: [
        square_view([0.0, 0.0, 0.0], [0.0, 1.0, 1.0], side: 1),
        square_view([0.0, 0.0, 1.97], [0.0, 0.0, 3.0]),
        square_view([0.0, 0.0, 0.0], [0.0, 0.0, -1.0]),
      ],
    })

    expect run_pack("1KB") == CommandResult {
      stdout: "room.splats: 1 of 1 splat, in 53 of 1,000 bytes\n"
        + "view-1.png: identical\nview-2.png: nothing in view\nview-3.png: nothing in view\n",
      stderr: blind_warning(2) + blind_warning(3),
    }
  })
}

test "it's the original's picture that says whether anything is in view" {
  with_empty_disk(() => {
    // The last splat is just too near to draw, until it's rounded.
    rows = [F32(-1), -1.0, 0.0499].map(z => ball_row(z, logit: 2.0))
    write_capture(Ply(rows).with_shine([matte; 3]).bytes())
    view = square_view([0.0, 0.0, 0.0], [0.0, 0.0, 1.0])
    write_tour(Tour { viewpoints: [view] })
    outcome = run_pack("1KB")
    expect draw_packed(view).bytes.any(byte => byte > 0)
    expect outcome.stdout.ends_with("view-1.png: nothing in view\n")
    expect outcome.exit_code == 0 and outcome.stderr == blind_warning(1)
  })
}

// A viewpoint that's mostly empty

fn empty_warning(number: Int) -> Text {
  warning("viewpoint {number} is mostly empty, so its score flatters it")
}

test "a distant view of an empty file keeps its high score, and gets a warning" {
  with_empty_disk(() => {
    write_capture(Ply([ball_row(2.0)]).bytes())
    distant = square_view([0.0, 0.0, 40.0], [0.0, 0.0, 2.0], side: 32)
    write_tour(Tour { viewpoints: [front, distant] })
    expect run_pack("30") == CommandResult {
      stdout: "room.splats: 0 of 1 splat, in 30 of 30 bytes\n"
        + "view-1.png: 22.3 dB\nview-2.png: 35.2 dB\n",
      stderr: empty_warning(2),
    }
  })
}

type Distance = Int where 1 <= it <= 60
type FewPixels = Int where 1 <= it <= 20

test "a view is warned of just when it has decibels and under a tenth of its original is lit" (
  views: [(Distance, FewPixels, FewPixels); 3],
  seed: Int,
  budget: Budget,
) {
  viewpoints = views.map(((distance, width, height)) => {
    Viewpoint { from: [0.0, 0.0, F32(distance)], toward: [0.0; 3], width, height }
  })

  distant_walk = Walk { path: [[0.0, 0.0, 40.0], [0.0, 0.0, 39.0]], pixels: 12 }
  with_empty_disk(() => {
    write_capture(ply.encode(fixtures.cloud(12, seed)))
    write_tour(Tour { viewpoints, walks: [distant_walk] })
    outcome = run_pack("{30 + budget}")
    var expected = ""
    for i, view in viewpoints {
      black = draw_capture(view).bytes.chunks(3).filter(pixel => pixel == [0, 0, 0]).size
      has_decibels = outcome.stdout.lines()[i + 1].ends_with(" dB")
      if has_decibels and 10 * black > 9 * view.width * view.height {
        expected += empty_warning(i + 1)
      }
    }

    expect outcome.exit_code == 0
    expect lines_where(outcome.stderr, line => not line.contains("sees nothing")) == expected
  })
}
