// `sample` writes a room and its tour, and never replaces a file.
import file_details
import server/scenarios { CommandResult, check_concurrent, read_file, run_command, write_file }
import ../main { all_files, bytes_of, doorway, refusal, run_pack, with_empty_disk, write_tour }
import ../ply
import ../sample
import ../tour { Tour }

with scenarios

test "sample writes a room and its tour, and never replaces one" {
  with_empty_disk(() => {
    expect run_command("sample --out home --splats 600") == CommandResult {}
    expect run_command("sample --out home --splats 5").exit_code == 2
    expect ply.decode(bytes_of("home/room.ply")).splats.size == 600
    expect bytes_of("home/room.ply") == ply.encode(sample.room(600))
    expect tour.decode(bytes_of("home/tour.json")) == sample.room_tour()
  })
}

test "a refused sample leaves no room beside my own tour" {
  with_empty_disk(() => {
    mine = Tour { viewpoints: [doorway] }
    write_tour(mine)
    expect run_command("sample --out home --splats 10")
      == refusal("home/tour.json: it already exists")
    expect run_pack("1MB") == refusal("home/room.ply: no such file or folder")
    expect read_file("home/tour.json") == tour.encode(mine)
  })
}

type Obstacle = file | folder | broken_link

test "whatever has one of its names, sample leaves the folder as it was" {
  (name, obstacle) = (each("room.ply", "tour.json"), each(Obstacle.all))
  with_empty_disk(() => {
    write_file("home/notes.txt", "mine")
    match obstacle {
      :file => write_file("home/{name}", "mine")
      :folder => write_file("home/{name}/inside", "mine")
      :broken_link => scenarios.main_host().edit_disk(disk => {
        with Fs, Disk, FileInfo, FileControl = edit disk {
          file_details.make_symlink("nowhere", "home/{name}")
        }
      })
    }

    before = all_files()
    expect run_command("sample --out home --splats 3") == refusal("home/{name}: it already exists")
    expect all_files() == before
  })
}

test "of two samples into one folder, one writes both files" {
  with_empty_disk(() => {
    check_concurrent("sample --out home --splats 1", "sample --out home --splats 2")
  })
}
