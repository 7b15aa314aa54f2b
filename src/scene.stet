// The packed file. Numbers are little-endian, and a varint is LEB128.
//
//   5 bytes   "SPLT", and then the version, which is 1
//   12 bytes  the origin of the grid, as three F32s
//   a stream  the codebook of shapes
//   a section the keepsake splats
//   a section the other splats
//   zeros     as many as it takes to reach `least_size`, which is nearly always none
//   4 bytes   the CRC-32 of all that came before
//
// A stream is a varint for its length, and then the bytes that block.stet makes. A section is a
// varint for how many streams it has, and then those. They're independent, so they can be written
// and read on all cores.
import crc
import cursor
import leb128
import parallel
import vectors { Vec3, vec3 }
import ./block
import ./rounded { Rounded }
import ./shape { Shape }
import ./splat { Splat }

const magic = "SPLT"
const version = 1
const splats_per_stream = block.most_splats
const free_streams = 64

pub data Scene {
  origin: Vec3<F32>,
  codebook: List<Shape> = [],
  keepsakes: List<Rounded>,
  others: List<Rounded> = [],
}

pub table Unreadable | message: Str {
  not_packed         | "it isn't a packed room"
  other_version      | "it was packed by another version of this command"
  damaged            | "it's damaged or incomplete"
  too_dense          | "it lists more splats than a file of its size may hold"
}

// Returns how many bytes have to come before the checksum. A stream of identical splats takes about
// a hundred, so without this a small file could fill any amount of memory.
fn least_size(streams: Int) -> Int { (streams - free_streams) * splats_per_stream }

fn encode_section(splats: [Rounded]) -> List<List<u8>> {
  parallel.map(splats.chunks(splats_per_stream).list(), run => block.encode_splats(run))
}

fn decode_section(streams: [[u8]]) -> List<Rounded> {
  claim if succeeds { result.size <= streams.size * splats_per_stream }

  parallel.map(streams, stream => block.decode_splats(stream)).flatten()
}

fn write_streams(edit file: List<u8>, streams: [List<u8>]) {
  leb128.put(edit file, u64(streams.size))
  for stream in streams { cursor.put_length_prefixed(edit file, stream) }
}

fn read_streams(edit input: cursor.Cursor) -> List<[u8]> {
  var streams = List<[u8]>()
  for _ in 0..input.varint_size() { streams.push(input.length_prefixed()) }
  streams
}

pub fn Scene.encode(self) -> List<u8> {
  var file = copy magic.bytes
  file.push(version)
  for axis in 0..3 { file.put_le32(@origin.component(axis).bits()) }
  cursor.put_length_prefixed(edit file, block.encode_shapes(@codebook))
  (keepsakes, others) = (encode_section(@keepsakes), encode_section(@others))
  write_streams(edit file, keepsakes)
  write_streams(edit file, others)
  file.grow_to(max(least_size(keepsakes.size + others.size), file.size), 0)
  file.put_le32(crc.crc32(0, file))
  file
}

fn read_body(body: [u8]) -> Scene {
  var input = cursor.new(body)
  _ = input.bytes(magic.size + 1)
  origin =
    vec3(F32.from_bits(input.le32()), F32.from_bits(input.le32()), F32.from_bits(input.le32()))
  shapes = input.length_prefixed()
  keepsakes = read_streams(edit input)
  others = read_streams(edit input)

  // This comes before any stream is decoded.
  least = least_size(keepsakes.size + others.size)
  if body.size < least { fail Unreadable.too_dense }
  is_padded = body.size == least and input.rest.all(byte => byte == 0)
  if not ((input.is_at_end() or is_padded) and origin.is_finite()) { fail Unreadable.damaged }
  Scene {
    origin,
    codebook: block.decode_shapes(shapes),
    keepsakes: decode_section(keepsakes),
    others: decode_section(others),
  }
}

pub fn decode(file: [u8]) -> Scene {
  if not file.starts_with(magic) { fail Unreadable.not_packed }
  if file.size < magic.size + 5 { fail Unreadable.damaged }
  if file[magic.size] != version { fail Unreadable.other_version }
  body = file[..file.size - 4]
  if crc.crc32(0, body) != file.load_le32(body.size) { fail Unreadable.damaged }
  read_body(body) catch e {
    fail if e is Unreadable(problem) { problem } else { Unreadable.damaged }
  }
}

fn Scene.restore(self, splat: Rounded) -> Splat {
  outline = match splat.source {
    :shared(index) => @codebook.get(index) else fail Unreadable.damaged
    :own(own) => own
  }

  splat.restore(@origin, outline)
}

// Returns the keepsakes' splats, and then the others.
pub fn Scene.splats(self) -> List<Splat> {
  parallel.map(@keepsakes, splat => @restore(splat))
    + parallel.map(@others, splat => @restore(splat))
}

pub fn unpack(file: [u8]) -> List<Splat> {
  // These hold for any bytes at all, even with a forged checksum.
  claim never panics
  claim if succeeds { result.size <= 1_048_576 + file.size }
  claim if succeeds {
    every splat in result { splat.is_valid() }
  }

  decode(file).splats()
}
