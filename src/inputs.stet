// Reads what pack is given, and refuses what it can't use.
import cli
import io
import settings
import ./ply
import ./report { Refusal }
import ./splat { Splat }
import ./tour { Tour }

pub fn read_budget(text: Str) -> Size {
  not_a_size = Refusal { message: "--budget must be a size, such as 750000, 750KB or 8MiB" }
  bytes = settings.SizeBase.decimal.parse_size(text) else fail not_a_size
  Size.of(bytes) else fail not_a_size
}

pub fn read_tour(file: cli.File) -> Tour {
  contents = io.read(file.path())
  tour.decode(contents) catch e { fail Refusal { message: "{file}: {e}" } }
}

pub fn read_capture(file: cli.File) -> List<Splat> {
  claim if succeeds {
    every splat in result { splat.is_captured() }
  }

  contents = io.read(file.path())
  decoded = ply.decode(contents) catch e { fail Refusal { message: "{file}: {e}" } }
  if decoded.has_shine {
    report.warn("the capture's shine isn't kept, and the decibels don't count its loss")
  }

  decoded.splats
}
