// The command line and the files. The other modules use no ports.
import cli
import io
import ./ply
import ./sample
import ./tour

// Shrinks a captured room of splats to fit a budget.
type Command =
  | sample(Sample)  // make up a room and a tour, to try the other commands on

data Sample {
  out: cli.File,                 // the folder for room.ply and tour.json
  splats: SampleSize = 300_000,  // how many splats to make
}

type SampleSize = Int where 0 <= it <= 100_000_000

Command is cli.Cli
Sample is cli.Cli { out as "-o --out FOLDER" }

fn write_sample(options: Sample) {
  folder = options.out.path()
  io.make_folders(folder)

  // These never replace a file, which might be a real capture.
  io.save_new("{folder}/room.ply", ply.encode(sample.room(options.splats)))
  io.save_new("{folder}/tour.json", tour.encode(sample.room_tour()))
}

fn run(command: Command) {
  match command {
    :sample(options) => write_sample(options)
  }
}

fn main() -> u8 {
  command = cli.read<Command>("splatpack") catch e { return cli.report(e) }
  run(command) catch e { return io.report(2, "splatpack: {e}") }
  0
}
