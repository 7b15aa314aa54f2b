// The files in pack's folder: their names, and the check that none of them is an input.
import io
import ./report { Refusal }
import ./tour { Tour }

pub const packed_name = "room.splats"

pub type Subject = view | walk

pub fn picture_name(subject: Subject, number: Int) -> Text { "{subject.name}-{number}.png" }

fn is_picture_name(name: Str) -> Bool {
  (_, some(rest)) = name.cut('-') else return false
  number = rest.trim_suffix(".png").parse_digits(10) else return false
  number > 0 and Subject.all.any(subject => name == picture_name(subject, number))
}

// The folder that pack writes in, and the files that it has to leave alone.
pub data Outputs { folder: Path, capture_path: Path, tour_path: Path }

// Refuses a name that's an input's. Only the disk can tell, since it may have links or ignore case.
pub fn Outputs.checked_path(self, name: Str) -> Path {
  claim if succeeds { io.is_same_file(@capture_path, result) returned false }

  path: Path = "{@folder}/{name}"
  if io.is_same_file(@capture_path, path) or io.is_same_file(@tour_path, path) {
    fail Refusal { message: "the output {name} would replace an input" }
  }

  path
}

// Returns the pictures that an earlier run left in the folder.
fn Outputs.earlier_pictures(self) -> List<Text> {
  names = io.list_names(@folder) catch io.Error { reason: :missing, .. } { return [] }
  names.filter(name => is_picture_name(name)).map(name => "{name}")
}

// Each save and removal checks its own name, but a refusal from one of the next two functions comes
// while the folder is still as it was. This one is for the files that go whatever the tour is.
pub fn Outputs.check_earlier_files(self) {
  for name in @earlier_pictures() + [packed_name] { _ = @checked_path(name) }
}

pub fn Outputs.check_pictures_of(self, tour: Tour) {
  for number in 1..=tour.viewpoints.size { _ = @checked_path(picture_name(:view, number)) }
  for number in 1..=tour.walks.size { _ = @checked_path(picture_name(:walk, number)) }
}

pub fn Outputs.remove_earlier_pictures(self) {
  claim never uses files except [files.read, io.remove]
  claim before io.remove(path, _) { io.is_same_file(@capture_path, path) returned false }

  for name in @earlier_pictures() { io.remove(@checked_path(name)) }
}

pub fn Outputs.save_packed(self, file: [u8]) {
  claim if succeeds { io.save returned _ }
  claim before io.save(_, contents, _) { contents == file }
  claim never uses files except [files.read, io.save]
  claim before io.save(path, _, _) { io.is_same_file(@capture_path, path) returned false }

  io.save(@checked_path(packed_name), file)
}
