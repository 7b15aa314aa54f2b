// These tests run the real main on a simulated machine.
import vectors
import server/scenarios { CommandResult, read_file, read_file_bytes, run_command, write_file }

fn bytes_of(path: Str) -> List<u8> { read_file_bytes(path) else panic("{path} is missing") }

// Runs the commands on a machine that has a small sample room in the folder `home`.
fn with_room(commands: fn()) {
  scenarios.run(main, autostart: false, () => {
    expect run_command("sample --out home --splats 600") == CommandResult {}
    commands()
  })
}

test "sample writes a room and its tour, and never replaces one" with scenarios {
  with_room(() => {
    expect run_command("sample --out home --splats 5").exit_code == 2
    expect ply.decode(bytes_of("home/room.ply")).size == 600
    expect tour.decode(bytes_of("home/tour.json")) == sample.room_tour()
  })
}

fn refusal(message: Str) -> CommandResult {
  CommandResult { exit_code: 2, stderr: "splatpack: {message}\n" }
}

test "unpack writes a PLY file, and refuses what it can't read" with scenarios {
  with_room(() => {
    file = scene.Scene { origin: vectors.Vec3.zero(), keepsakes: [] }.encode()
    write_file("empty.splats", file)
    write_file("cut.splats", file[..file.size - 1])
    expect run_command("unpack empty.splats -o a.ply") == CommandResult {}
    expect ply.decode(bytes_of("a.ply")).is_empty()
    expect run_command("unpack empty.splats -o home/room.ply")
      == refusal("home/room.ply: it already exists")
    expect run_command("unpack cut.splats -o b.ply")
      == refusal("cut.splats: it's damaged or incomplete")
    expect run_command("unpack a.ply -o b.ply") == refusal("a.ply: it isn't a packed room")
    expect run_command("unpack none -o b.ply") == refusal("none: no such file or folder")
    expect read_file_bytes("b.ply") is none
  })
}
