// Saves a picture and prints a line for each viewpoint and walk, which compare the room that was
// packed with what came back from the file.
import io
import ./camera { Camera }
import ./outputs { Outputs, picture_name }
import ./picture { Likeness, Picture }
import ./render
import ./report { Printer, warn }
import ./score
import ./splat { Splat }
import ./tour { Tour, Viewpoint }
import ./walk { Look, Walk }

pub fn save_all(
  outputs: Outputs,
  tour: Tour,
  room: [Splat],
  unpacked: [Splat],
  edit printer: Printer,
) {
  claim never uses files except [files.read, io.save]
  claim before io.save(path, _, _) { io.is_same_file(outputs.capture_path, path) returned false }

  for i, view in tour.viewpoints {
    save_view(outputs, i + 1, view, room, unpacked, edit printer)
  }

  for i, walk in tour.walks {
    save_walk(outputs, i + 1, walk, room, unpacked, edit printer)
  }
}

// Draws both rooms from one camera, saves their comparison, and returns the two drawings.
fn save_picture(
  outputs: Outputs,
  name: Str,
  camera: Camera,
  room: [Splat],
  unpacked: [Splat],
) -> (Picture, Picture) {
  (before, after) = (render.draw(camera, room), render.draw(camera, unpacked))
  io.save(outputs.checked_path(name), picture.comparison(before, after).to_png())
  (before, after)
}

fn save_view(
  outputs: Outputs,
  number: Int,
  view: Viewpoint,
  room: [Splat],
  unpacked: [Splat],
  edit printer: Printer,
) {
  name = picture_name(:view, number)
  (before, after) = save_picture(outputs, name, Camera(view), room, unpacked)
  likeness = picture.likeness(before, after)
  warn_if_blind("viewpoint {number}", likeness)
  if likeness is :decibels(_) and before.is_mostly_empty() {
    warn("viewpoint {number} is mostly empty, so its score flatters it")
  }

  printer.print("{name}: {likeness_text(likeness)}")
}

fn save_walk(
  outputs: Outputs,
  number: Int,
  walk: Walk,
  room: [Splat],
  unpacked: [Splat],
  edit printer: Printer,
) {
  // The picture shows the worst look, and that's the one that the line names.
  spec found = score.worst_look(walk, room, unpacked).look
  claim before look_text(look) { identical(look, found) }
  claim before io.save(_, contents, _) {
    contents
      == picture.comparison(render.draw(found.camera, room), render.draw(found.camera, unpacked))
        .to_png()
  }

  worst = score.worst_look(walk, room, unpacked)
  name = picture_name(:walk, number)
  _ = save_picture(outputs, name, worst.look.camera, room, unpacked)
  warn_if_blind("walk {number}", worst.likeness)
  var verdict = likeness_text(worst.likeness)
  if worst.likeness is :decibels(_) { verdict = "at worst {verdict}, {look_text(worst.look)}" }
  printer.print("{name}: {walk.stops().size} stops, {verdict}")
}

fn warn_if_blind(subject: LogLine, likeness: Likeness) {
  if likeness is :nothing_in_view { warn("{subject} sees nothing of the capture") }
}

fn likeness_text(likeness: Likeness) -> Text {
  match likeness {
    :nothing_in_view => "nothing in view"
    :identical => "identical"
    :decibels(ratio) => "{ratio.to_fixed(1)} dB"
  }
}

fn look_text(look: Look) -> Text {
  match look.place {
    :at_stop(number) => "at stop {number} looking {look.way.name}"
    :halfway_after(number) => "between stops {number} and {number + 1} looking {look.way.name}"
  }
}
