// The packed file. Numbers are little-endian, and a varint is LEB128.
//
//   5 bytes   "SPLT", and then the version, which is 1
//   12 bytes  the origin of the grid, as three F32s
//   a stream  the codebook of shapes
//   a section the keepsake splats
//   a section the other splats
//   zeros     as many as it takes to reach `least_size`, which is nearly always none
//   4 bytes   the CRC-32 of all that came before
//
// A stream is a varint for its length, and then the bytes that block.stet makes. A section is a
// varint for how many streams it has, and then those. They're independent, so they can be written
// and read on all cores.
part proofs/scene

import crc
import cursor
import leb128
import parallel
import vectors { Vec3, vec3 }
import ./block
import ./ply
import ./rounded { Rounded }
import ./shape { Shape }
import ./splat { Splat }

const magic = "SPLT"
const version = 1
const splats_per_stream = block.most_splats
const free_streams = 64

pub data Scene {
  origin: Vec3<F32>,
  codebook: List<Shape> = [],
  keepsakes: List<Rounded>,
  others: List<Rounded> = [],
}

pub table Unreadable | message: Str {
  not_packed         | "it isn't a packed room"
  other_version      | "it was packed by another version of this command"
  damaged            | "it's damaged or incomplete"
  too_dense          | "it lists more splats than a file of its size may hold"
}

// Returns how many bytes have to come before the checksum. A stream of identical splats takes about
// a hundred, so without this a small file could fill any amount of memory.
fn least_size(streams: Int) -> Int { (streams - free_streams) * splats_per_stream }

// Returns the splats that go in one of a section's streams.
spec fn run_of(splats: [Rounded], number: Int) -> [Rounded] {
  start = (number * splats_per_stream).clamp(0, splats.size)
  splats[start..min(start + splats_per_stream, splats.size)]
}

spec fn section_of(splats: [Rounded]) -> List<List<u8>> {
  opaque

  claim result.size == splats.size.ceil_div(splats_per_stream)
  claim every i in 0..result.size { result[i] == block.splats_bytes(run_of(splats, i)) }

  range_list(0, splats.size.ceil_div(splats_per_stream))
    .map(i => block.splats_bytes(run_of(splats, i)))
}

fn encode_section(splats: [Rounded]) -> List<List<u8>> {
  claim result == section_of(splats)

  parallel.filled_by(splats.size.ceil_div(splats_per_stream), i => {
    block.encode_splats(splats[i * splats_per_stream..].first_items(splats_per_stream))
  })
}

fn decode_run(streams: [[u8]], number: Size) -> List<Rounded> {
  require number < streams.size

  claim if succeeds { result.size <= splats_per_stream }
  claim every splats: List<Rounded> {
    if streams == section_of(splats) { succeeds and result == run_of(splats, number) }
  }

  block.decode_splats(streams[number])
}

fn decode_section(streams: [[u8]]) -> List<Rounded> {
  claim if succeeds { result.size <= streams.size * splats_per_stream }
  claim every splats: List<Rounded> {
    if streams == section_of(splats) { succeeds and result == splats }
  }

  runs = parallel.filled_by(streams.size, i => decode_run(streams, i))

  // Each stream gives back its own run.
  prove every splats: List<Rounded> {
    if streams == section_of(splats) {
      every i in 0..runs.size { runs[i] == run_of(splats, i) }
    }
  }

  prove every splats: List<Rounded> {
    if streams == section_of(splats) { runs.flat_map(run => run) == splats }
  } by {
    runs_join(splats, runs)
  }

  runs.flatten()
}

spec fn prefixed(stream: List<u8>) -> List<u8> { leb128.encoding(stream.size) + stream }

spec fn streams_bytes(streams: [List<u8>]) -> List<u8> {
  leb128.encoding(streams.size) + streams.flat_map(prefixed)
}

fn write_streams(edit file: List<u8>, streams: [List<u8>]) {
  claim file == old file + streams_bytes(streams)

  leb128.put(edit file, u64(streams.size))
  for i, stream in streams {
    invariant file == old file + leb128.encoding(streams.size) + streams[..i].flat_map(prefixed)

    cursor.put_length_prefixed(edit file, stream)
  }
}

fn read_stream(edit input: cursor.Cursor) -> [u8] {
  claim every wanted: List<u8> {
    if (old input.rest).starts_with(prefixed(wanted)) {
      succeeds and result == wanted and old input.rest == prefixed(wanted) + input.rest
    }
  }

  input.length_prefixed()
}

fn read_streams(edit input: cursor.Cursor) -> List<[u8]> {
  claim every wanted: List<List<u8>> {
    if (old input.rest).starts_with(streams_bytes(wanted)) {
      succeeds and result == wanted and old input.rest == streams_bytes(wanted) + input.rest
    }
  }

  count = input.varint_size()
  var streams = List<[u8]>()
  for i in 0..count {
    invariant every wanted: List<List<u8>> {
      if (old input.rest).starts_with(streams_bytes(wanted)) {
        count == wanted.size
          and streams == wanted[..i]
          and old input.rest == leb128.encoding(count) + wanted[..i].flat_map(prefixed) + input.rest
      }
    }

    streams.push(read_stream(edit input))
  }

  streams
}

spec fn le32_bytes(n: u32) -> List<u8> {
  [u8.wrap(n), u8.wrap(n >> 8), u8.wrap(n >> 16), u8.wrap(n >> 24)]
}

spec fn start_bytes(origin: Vec3<F32>) -> List<u8> {
  opaque

  claim result.size == 17 and result.starts_with(magic) and result[4] == version

  magic.bytes
    + [version]
    + le32_bytes(origin.x.bits())
    + le32_bytes(origin.y.bits())
    + le32_bytes(origin.z.bits())
}

fn write_start(origin: Vec3<F32>) -> List<u8> {
  claim result == start_bytes(origin)

  var file = copy magic.bytes
  file.push(version)
  file.put_le32(origin.x.bits())
  file.put_le32(origin.y.bits())
  file.put_le32(origin.z.bits())
  file
}

fn read_start(edit input: cursor.Cursor) -> Vec3<F32> {
  claim every origin: Vec3<F32> {
    if (old input.rest).starts_with(start_bytes(origin)) {
      succeeds and identical(result, origin) and old input.rest == start_bytes(origin) + input.rest
    }
  }

  start = input.bytes(17)
  vec3(
    F32.from_bits(start.load_le32(5)),
    F32.from_bits(start.load_le32(9)),
    F32.from_bits(start.load_le32(13)),
  )
}

spec fn Scene.contents(self) -> List<u8> {
  start_bytes(@origin)
    + prefixed(block.shapes_bytes(@codebook))
    + streams_bytes(section_of(@keepsakes))
    + streams_bytes(section_of(@others))
}

spec fn Scene.padding(self) -> List<u8> {
  streams = section_of(@keepsakes).size + section_of(@others).size
  repeated_byte(0, max((streams - free_streams) * splats_per_stream - @contents().size, 0))
}

// The bytes before the checksum are those of this scene.
spec fn is_body_of(body: [u8], scene: Scene) -> Bool {
  scene.origin.is_finite() and body == scene.contents() + scene.padding()
}

fn Scene.body(self) -> List<u8> {
  claim result == @contents() + @padding()

  var body = write_start(@origin)
  cursor.put_length_prefixed(edit body, block.encode_shapes(@codebook))
  (keepsakes, others) = (encode_section(@keepsakes), encode_section(@others))
  write_streams(edit body, keepsakes)
  write_streams(edit body, others)
  body.grow_by(max(least_size(keepsakes.size + others.size) - body.size, 0), 0)
  body
}

fn read_body(body: [u8]) -> Scene {
  // Even a file that's refused in the end doesn't get to decode more than its share.
  claim before decode_section(streams) { streams.size * block.most_splats <= 1_048_576 + body.size }
  claim every scene: Scene {
    if is_body_of(body, scene) { succeeds and identical(result, scene) }
  }

  var input = cursor.new(body)

  origin = read_start(edit input)
  prove every scene: Scene {
    if is_body_of(body, scene) {
      identical(origin, scene.origin)
        and input.rest
          == prefixed(block.shapes_bytes(scene.codebook))
            + streams_bytes(section_of(scene.keepsakes))
            + streams_bytes(section_of(scene.others))
            + scene.padding()
    }
  }

  shapes = read_stream(edit input)

  prove every scene: Scene {
    if is_body_of(body, scene) {
      input.rest.starts_with(streams_bytes(section_of(scene.keepsakes)))
        and every stream in section_of(scene.keepsakes) { stream.size <= body.size }
    }
  } by {
    streams_are_smaller(section_of(scene.keepsakes))
  }

  keepsakes = read_streams(edit input)
  prove every scene: Scene {
    if is_body_of(body, scene) {
      keepsakes == section_of(scene.keepsakes)
        and input.rest == streams_bytes(section_of(scene.others)) + scene.padding()
    }
  }

  prove every scene: Scene {
    if is_body_of(body, scene) {
      input.rest.starts_with(streams_bytes(section_of(scene.others)))
        and every stream in section_of(scene.others) { stream.size <= body.size }
    }
  } by {
    streams_are_smaller(section_of(scene.others))
  }

  others = read_streams(edit input)
  prove every scene: Scene {
    if is_body_of(body, scene) {
      others == section_of(scene.others) and input.rest == scene.padding()
    }
  }

  // This comes before any stream is decoded.
  least = least_size(keepsakes.size + others.size)
  if body.size < least { fail Unreadable.too_dense }
  is_padded = body.size == least and input.rest.all(byte => byte == 0)
  if not ((input.is_at_end() or is_padded) and origin.is_finite()) { fail Unreadable.damaged }
  Scene {
    origin,
    codebook: block.decode_shapes(shapes),
    keepsakes: decode_section(keepsakes),
    others: decode_section(others),
  }
}

// These are the bytes of this scene, whose origin is finite.
pub spec fn is_file_of(file: [u8], scene: Scene) -> Bool {
  opaque

  file.size >= 4
    and is_body_of(file[..file.size - 4], scene)
    and file[file.size - 4..] == le32_bytes(crc.crc32_of(0, file[..file.size - 4]))
}

pub fn Scene.encode(self) -> List<u8> {
  claim never panics
  claim if @origin.is_finite() { is_file_of(result, self) }

  var file = @body()
  file.put_le32(crc.crc32(0, file))
  file
}

pub fn decode(file: [u8]) -> Scene {
  claim every scene: Scene {
    if is_file_of(file, scene) { succeeds and identical(result, scene) }
  }

  if not file.starts_with(magic) { fail Unreadable.not_packed }
  if file.size < magic.size + 5 { fail Unreadable.damaged }
  if file[magic.size] != version { fail Unreadable.other_version }
  body = file[..file.size - 4]
  if crc.crc32(0, body) != file.load_le32(body.size) { fail Unreadable.damaged }
  read_body(body) catch e {
    fail if e is Unreadable(problem) { problem } else { Unreadable.damaged }
  }
}

// Every scene with a finite origin reads back from its file exactly.
pub proof fn reads_back(scene: Scene) {
  require scene.origin.is_finite()
  claim identical(decode(scene.encode()), scene)
}

fn Scene.restore(self, splat: Rounded) -> Splat {
  claim succeeds == splat.has_shape(@codebook.size)

  outline = match splat.source {
    :shared(index) => @codebook.get(index) else fail Unreadable.damaged
    :own(own) => own
  }

  splat.restore(@origin, outline)
}

// Each shared shape is in the codebook.
pub spec fn Scene.has_shapes(self) -> Bool {
  (every splat in @keepsakes { splat.has_shape(@codebook.size) })
    and every splat in @others { splat.has_shape(@codebook.size) }
}

// There's one splat for each of the scene's, and the first are its keepsakes.
pub spec fn Scene.is_restored_as(self, splats: [Splat]) -> Bool {
  splats.size == @keepsakes.size + @others.size and every i, kept in @keepsakes {
    if kept.source is :own(outline) { identical(splats[i], kept.restore(@origin, outline)) }
  }
}

// Returns the keepsakes' splats, and then the others.
pub fn Scene.splats(self) -> List<Splat> {
  claim if @has_shapes() { succeeds }
  claim if succeeds { @is_restored_as(result) }

  parallel.map(@keepsakes, splat => @restore(splat))
    + parallel.map(@others, splat => @restore(splat))
}

pub fn unpack(file: [u8]) -> List<Splat> {
  // These hold for any bytes at all, even with a forged checksum.
  claim never panics
  claim if succeeds { result.size <= 1_048_576 + file.size }
  claim if succeeds {
    every splat in result { splat.is_valid() and ply.can_write(splat) }
  }

  claim every scene: Scene {
    if is_file_of(file, scene) and scene.has_shapes() { succeeds and scene.is_restored_as(result) }
  }

  decode(file).splats()
}
