// The command line and the files. The other modules use no ports.
import cli
import io
import system
import ./ply
import ./sample
import ./scene
import ./tour

// Shrinks a captured room of splats to fit a budget.
type Command =
  | unpack(packed: cli.File, Unpack)  // turn a packed room into a PLY file for a splat viewer
  | sample(Sample)                    // make up a room and a tour, to try the other commands on

data Unpack {
  out: cli.File,  // the PLY file to write, which mustn't exist yet
}

data Sample {
  out: cli.File,                 // the folder for room.ply and tour.json
  splats: SampleSize = 300_000,  // how many splats to make
}

type SampleSize = Int where 0 <= it <= 100_000_000

Command is cli.Cli
Unpack is cli.Cli { out as "-o --out FILE" }
Sample is cli.Cli { out as "-o --out FOLDER" }

type Refusal { exit_code: u8 = 2, message: Text }

// It never replaces a file, which might be the original capture.
fn unpack(packed: cli.File, options: Unpack) {
  file = io.read(packed.path())
  splats = scene.unpack(file) catch e { fail Refusal { message: "{packed}: {e.message}" } }
  io.save_new(options.out.path(), ply.encode(splats))
}

fn write_sample(options: Sample) {
  folder = options.out.path()
  io.make_folders(folder)

  // These never replace a file, which might be a real capture.
  io.save_new("{folder}/room.ply", ply.encode(sample.room(options.splats)))
  io.save_new("{folder}/tour.json", tour.encode(sample.room_tour()))
}

fn run(command: Command) {
  match command {
    :unpack(packed, options) => unpack(packed, options)
    :sample(options) => write_sample(options)
  }
}

fn main() -> u8 {
  command = cli.read<Command>("splatpack") catch e { return cli.report(e) }
  run(command) catch e {
    return match e {
      Refusal(refusal) =>
        io.report(refusal.exit_code, "splatpack: {system.unquoted_line(refusal.message)}")
      io.Error(error) => io.report(2, "splatpack: {system.unquoted_line(error.unquoted())}")
    }
  }

  0
}
