// These tests run the real main on a simulated machine.
import server/scenarios { CommandResult, read_file, read_file_bytes, run_command, write_file }

fn bytes_of(path: Str) -> List<u8> { read_file_bytes(path) else panic("{path} is missing") }

// Runs the commands on a machine that has a small sample room in the folder `home`.
fn with_room(scene: fn()) {
  scenarios.run(main, autostart: false, () => {
    expect run_command("sample --out home --splats 600") == CommandResult {}
    scene()
  })
}

test "sample writes a room and its tour, and never replaces one" with scenarios {
  with_room(() => {
    expect run_command("sample --out home --splats 5").exit_code == 2
    expect ply.decode(bytes_of("home/room.ply")).size == 600
    expect tour.decode(bytes_of("home/tour.json")) == sample.room_tour()
  })
}
