// What the command tells its user: lines on standard output, and warnings and refusals on standard
// error. A function whose name ends in `_text` only makes words.
import io
import system { unquoted_line }
import ./leave_out
import ./outputs { packed_name }
import ./pack { TooSmall }
import ./rounded
import ./splat { Splat }
import ./tour { Region, Tour }

// A failure that ends the command with this message.
pub data Refusal { exit_code: u8 = 2, message: Text }

// Prints lines until one is lost, as after `| head`, and then lets the work go on without them.
pub type Printer { lost: io.Error? }

pub fn Printer.new() -> Printer { Printer { lost: none } }

pub fn Printer.print(edit self, line: Str) {
  claim succeeds

  if @lost is not none { return }
  io.write_stdout("{line}\n") catch e { @lost = e }
}

// Lost output ends the command as it would have with Console.print, but once the work is done.
pub fn Printer.exit_code(self) -> u8 {
  lost = @lost else return 0
  if lost.reason is :closed { return 141 }
  io.report(101, "The program couldn't write its standard output.")
}

pub fn warn(message: LogLine) {
  claim Log.line called

  Log.line("splatpack: warning: {message}")
}

fn splats_text(count: Int) -> Text {
  "{count.with_commas()} {if count == 1 { "splat" } else { "splats" }}"
}

pub fn too_small(least: TooSmall, budget: Size) -> Refusal {
  need = "{least.needed} bytes, for {splats_text(least.splats)}"
  Refusal {
    exit_code: 1,
    message: "the protected regions alone need {need}, but the budget is {budget}",
  }
}

pub fn print_packed(kept: Size, captured: Size, bytes: Size, budget: Size, edit printer: Printer) {
  printer.print(
    "{packed_name}: {kept.with_commas()} of {splats_text(captured)}, "
      + "in {bytes.with_commas()} of {budget.with_commas()} bytes"
  )
}

// Gives each of the tour's boxes its line and its warnings.
pub fn print_boxes(capture: [Splat], tour: Tour, edit printer: Printer) {
  for box in tour.keepsakes { print_keepsake(capture, box, edit printer) }
  for box in tour.leave_out { print_left_out(capture, box, tour, edit printer) }
}

// A box with nothing in it was probably marked in the wrong place, so it gets a warning, and this
// returns none.
fn splats_inside(capture: [Splat], box: Region, consequence: LogLine) -> List<Splat>? {
  inside = capture.filter(splat => box.contains(splat.position))
  if not inside.is_empty() { return inside }
  warn("no splat is inside {unquoted_line(box.name)}, so it {consequence}")
  none
}

fn print_keepsake(capture: [Splat], box: Region, edit printer: Printer) {
  claim if any splat in capture {
    box.contains(splat.position) and rounded.is_too_bright(splat.color)
  } {
    warn_of_dimming(box.name, _) called
  }

  inside = splats_inside(capture, box, "protects nothing") else return
  printer.print("{unquoted_line(box.name)}: {splats_text(inside.size)} protected")
  too_bright = inside.count(splat => rounded.is_too_bright(splat.color))
  if too_bright > 0 { warn_of_dimming(box.name, too_bright) }
}

fn warn_of_dimming(keepsake: Str, count: Int) {
  claim Log.line called

  (name, splats) = (unquoted_line(keepsake), unquoted_line(splats_text(count)))
  warn("{name} has {splats} too bright to store exactly")
}

fn print_left_out(capture: [Splat], box: Region, tour: Tour, edit printer: Printer) {
  inside = splats_inside(capture, box, "leaves nothing out") else return
  name = unquoted_line(box.name)
  gone = inside.count(splat => leave_out.is_left_out(splat, tour))
  printer.print("{name}: {splats_text(gone)} left out")
  if gone < inside.size {
    spared = unquoted_line(splats_text(inside.size - gone))
    warn("keepsakes protect {spared} inside {name} from being left out")
  }
}
