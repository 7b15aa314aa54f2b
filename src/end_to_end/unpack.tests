// `unpack` writes a PLY file, refuses a damaged room, and never replaces a file.
import vectors { Vec3 }
import server/scenarios { CommandResult, read_file_bytes, run_command, write_file }
import ../main { all_files, bytes_of, refusal, with_empty_disk, with_sample }
import ../ply
import ../scene { Scene }

with scenarios

test "unpack writes a PLY file, and refuses what it can't read" {
  with_sample(600, () => {
    file = Scene { origin: Vec3.zero(), keepsakes: [] }.encode()
    write_file("empty.splats", file)
    write_file("cut.splats", file[..file.size - 1])
    expect run_command("unpack empty.splats -o a.ply") == CommandResult {}
    expect ply.decode(bytes_of("a.ply")).splats.is_empty()
    expect run_command("unpack empty.splats -o home/room.ply")
      == refusal("home/room.ply: it already exists")
    expect run_command("unpack cut.splats -o b.ply")
      == refusal("cut.splats: it's damaged or incomplete")
    expect run_command("unpack a.ply -o b.ply") == refusal("a.ply: it isn't a packed room")
    expect run_command("unpack none -o b.ply") == refusal("none: no such file or folder")
    expect read_file_bytes("b.ply") is none
  })
}

test "a file that's only zeros after its version is refused, and nothing is written" {
  with_empty_disk(() => {
    write_file("cut.splats", concat(["SPLT", [1], [0; 20]]))
    before = all_files()
    expect run_command("unpack cut.splats --out back.ply")
      == refusal("cut.splats: it's damaged or incomplete")
    expect all_files() == before
  })
}
