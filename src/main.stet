// The command line, and the three commands. Only this module, inputs, outputs, comparisons and
// report use ports.
import cli
import io
import settings
import system
import ./comparisons
import ./inputs { read_budget, read_capture, read_tour }
import ./keepsakes
import ./leave_out
import ./outputs { Outputs }
import ./pack
import ./ply
import ./report { Printer, Refusal }
import ./rounded
import ./sample
import ./scene
import ./tour

// Only pack replaces or removes a file.
claim never uses files except [files.read, io.make_folders, io.save_new, pack_room]

// Shrinks a captured room of splats to fit a budget.
type Command =
  | pack(capture: cli.File, Pack)     // shrink a PLY capture, and draw how it compares
  | unpack(packed: cli.File, Unpack)  // turn a packed room into a PLY file for a splat viewer
  | sample(Sample)                    // make up a room and a tour, to try the other commands on

data Pack {
  tour: cli.File,  // a JSON file of viewpoints, walks, keepsakes and boxes to leave out
  budget: Text,    // the most that the packed file may take, such as 750000, 750KB or 8MiB
  out: cli.File,   // the folder for room.splats and the comparison pictures
}

data Unpack {
  out: cli.File,  // the PLY file to write, which mustn't exist yet
}

data Sample {
  out: cli.File,                 // the folder for room.ply and tour.json
  splats: SampleSize = 300_000,  // how many splats to make
}

type SampleSize = Int where 0 <= it <= 100_000_000

Command is cli.Cli

Pack is cli.Cli {
  tour as "-t --tour FILE", budget as "-b --budget SIZE", out as "-o --out FOLDER"
}

Unpack is cli.Cli { out as "-o --out FILE" }
Sample is cli.Cli { out as "-o --out FOLDER" }

// Here and in the other modules, the *capture* is all of the splats that were read, and the *room*
// is those of them that aren't left out.
fn pack_room(capture_file: cli.File, options: Pack, edit printer: Printer) {
  claim never uses files except [
    files.read,
    io.Folder.open_or_create,
    io.Folder.lock,
    Outputs.remove_earlier_pictures,
    Outputs.save_packed,
    comparisons.save_all,
  ]

  // What's packed is the capture, less what's left out, with the tour and the budget that the
  // command line gave.
  claim before pack.pack(room, tour, most_bytes) {
    (last read_capture(capture_file) returned capture
        and identical(room, leave_out.remainder(capture, tour)))
      and (last read_tour(options.tour) returned tour_read and identical(tour, tour_read))
      and settings.SizeBase.decimal.parse_size(options.budget) == most_bytes
  }

  // Before that, and so before any refusal of the budget, each keepsake that would be dimmed is
  // named.
  claim before pack.pack(_, tour, _) {
    last read_capture(capture_file) returned capture and every region in tour.keepsakes {
      if any splat in capture {
        region.contains(splat.position) and rounded.is_too_bright(splat.color)
      } {
        report.warn_of_dimming(region.name, _) called
      }
    }
  }

  // What's saved is what packing returned, and that fits the budget that it was given.
  claim before Outputs.save_packed(_, file) {
    last pack.pack(_, _, most_bytes) returned packed and file == packed and file.size <= most_bytes
  }

  claim if succeeds { Outputs.save_packed returned _ }

  // Whatever is left out, the saved file has every splat of the capture that's in a keepsake.
  claim before Outputs.save_packed(_, file) {
    (last read_capture(capture_file) returned capture
      and last pack.pack(room, packed_tour, _) returned _
      and every splat in capture {
        if keepsakes.is_protected(splat, packed_tour.keepsakes) {
          any kept in scene.unpack(file) { rounded.is_faithful(kept, splat, pack.middle_of(room)) }
        }
      })
  }

  // The pictures are of the splats that were packed, and of the file that was saved.
  claim before comparisons.save_all(_, _, original, shown, _) {
    (last pack.pack(room, _, _) returned _ and identical(original, room))
      and (last Outputs.save_packed(_, file) returned _ and identical(shown, scene.unpack(file)))
  }

  // No file is removed or replaced until the disk has said that it isn't the capture.
  claim before io.remove(path, _) { io.is_same_file(capture_file.path(), path) returned false }
  claim before io.save(path, _, _) { io.is_same_file(capture_file.path(), path) returned false }

  budget = read_budget(options.budget)
  folder = options.out.path()
  outputs = Outputs { folder, capture_path: capture_file.path(), tour_path: options.tour.path() }
  outputs.check_earlier_files()
  tour = read_tour(options.tour)
  outputs.check_pictures_of(tour)
  capture = read_capture(capture_file)
  report.print_boxes(capture, tour, edit printer)

  captured_count = capture.size
  room = leave_out.remainder(capture, tour)
  prove every splat in room { splat.is_captured() }
  file = pack.pack(room, tour, budget) catch pack.TooSmall(least) {
    fail report.too_small(least, budget)
  }

  // The pictures are drawn from the file's own bytes. The old ones go first, so that an interrupted
  // run never leaves a picture of another file.
  unpacked = scene.unpack(file) catch _ { panic("a file that was just packed can be read") }
  _lock = io.Folder.open_or_create(folder).lock()
  outputs.remove_earlier_pictures()
  outputs.save_packed(file)
  report.print_packed(unpacked.size, captured_count, file.size, budget, edit printer)
  comparisons.save_all(outputs, tour, room, unpacked, edit printer)
}

// It never replaces a file, which might be the original capture.
fn unpack(packed: cli.File, options: Unpack) {
  // Every row of the PLY has a valid opacity, and the logarithms of three positive, finite sizes.
  claim before io.save_new(_, contents) {
    last scene.unpack returned splats and ply.has_valid_rows(contents, splats)
  }

  file = io.read(packed.path())
  splats = scene.unpack(file) catch e { fail Refusal { message: "{packed}: {e.message}" } }
  io.save_new(options.out.path(), ply.encode(splats))
}

fn write_sample(options: Sample) {
  // Every file's name is found to be free before the first one is saved.
  claim before io.save_new(path, _, _) { io.exists(path) returned false }
  claim before io.exists(_) { io.save_new never called }

  folder = options.out.path()
  io.make_folders(folder)
  room_path: Path = "{folder}/room.ply"
  tour_path: Path = "{folder}/tour.json"

  // A large room takes a while to make, so the names are checked after that, just before the saves.
  room = ply.encode(sample.room(options.splats))
  if io.exists(room_path) { fail io.error(room_path, :exists) }
  if io.exists(tour_path) { fail io.error(tour_path, :exists) }

  // These never replace a file, which might be a real capture.
  io.save_new(room_path, room)
  io.save_new(tour_path, tour.encode(sample.room_tour()))
}

fn run(command: Command, edit printer: Printer) {
  // Any other way to print ends the program once nobody reads it, and leaves the job half done.
  claim never uses Stdout except [io.write_stdout]
  claim never uses io.write_stdout except [Printer.print]

  match command {
    :pack(capture_file, options) => pack_room(capture_file, options, edit printer)
    :unpack(packed, options) => unpack(packed, options)
    :sample(options) => write_sample(options)
  }
}

fn main() -> u8 {
  command = cli.read<Command>("splatpack") catch e { return cli.report(e) }
  var printer = Printer()
  run(command, edit printer) catch e {
    return match e {
      Refusal(refusal) =>
        io.report(refusal.exit_code, "splatpack: {system.unquoted_line(refusal.message)}")
      io.Error(error) => io.report(2, "splatpack: {system.unquoted_line(error.unquoted())}")
    }
  }

  printer.exit_code()
}
