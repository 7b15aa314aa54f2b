// The commands in turn, each reading what the one before wrote.
import server/scenarios { CommandResult, run_command }
import ../main {
  all_files, attic, doorway, everything, painting, refusal, run_pack, warning, with_sample,
  write_tour,
}
import ../tour { Region, Tour }

with scenarios

test "a room is packed and unpacked, and all of its splats are there to pack again" {
  with_sample(2000, () => {
    wall = Region { name: "the far wall", low: [-1.3, 1.0, -2.2], high: [0.3, 2.4, -1.8] }
    empty_attic = warning("no splat is inside the attic, so it protects nothing")
    write_tour(Tour { viewpoints: [doorway], keepsakes: [painting, attic], leave_out: [wall] })
    expect run_pack("10KiB") == CommandResult {
      stdout: "the painting: 44 splats protected\nthe far wall: 32 splats left out\n"
        + "room.splats: 1,359 of 2,000 splats, in 10,225 of 10,240 bytes\nview-1.png: 43.0 dB\n",
      stderr: empty_attic
        + warning("keepsakes protect 29 splats inside the far wall from being left out"),
    }

    expect run_command("unpack tablet/room.splats --out back.ply") == CommandResult {}

    // The rest are refused, and change nothing.
    whole_room = Region { ..everything, name: "the whole room" }
    write_tour(Tour { viewpoints: [doorway], keepsakes: [whole_room, attic] })
    before = all_files()
    expect run_command("unpack tablet/room.splats --out home/room.ply")
      == refusal("home/room.ply: it already exists")
    expect run_pack("1KB", capture_file: "back.ply", out: "again") == CommandResult {
      exit_code: 1,
      stdout: "the whole room: 1,359 splats protected\n",
      stderr: empty_attic
        + "splatpack: the protected regions alone need 18683 bytes, for 1,359 splats, "
        + "but the budget is 1000\n",
    }

    expect all_files() == before
  })
}
