// Pictures, with three bytes for each pixel: red, green and blue.
import crc

pub data Picture { width: Size, height: Size, bytes: List<u8> }
  where bytes.size == 3 * width * height

const difference_gain = 4
const max_stored_block = 65_535

pub fn Picture.row(self, y: Size) -> [u8] { @bytes[3 * @width * y..3 * @width * (y + 1)] }

// Whether under a tenth of its pixels aren't black.
pub fn Picture.is_mostly_empty(self) -> Bool {
  var lit = 0
  for pixel in @bytes.chunks(3) {
    if pixel.any(byte => byte > 0) { lit += 1 }
  }

  10 * lit < @width * @height
}

// Returns the two pictures side by side, and then their difference, which is brightened.
pub fn comparison(before: Picture, after: Picture) -> Picture {
  require before.width == after.width, before.height == after.height

  var bytes = List<u8>()
  for y in 0..before.height {
    (first, second) = (before.row(y), after.row(y))
    bytes.extend(first)
    bytes.extend(second)
    for i, byte in first {
      bytes.push(u8(min(difference_gain * (Int(byte) - second[i]).abs(), 255)))
    }
  }

  Picture { width: 3 * before.width, height: before.height, bytes }
}

pub type Likeness =
  | nothing_in_view  // The original is all black, so there's nothing to compare.
  | identical
  | decibels(F64)  // the peak signal-to-noise ratio

pub fn likeness(before: Picture, after: Picture) -> Likeness {
  require before.bytes.size == after.bytes.size

  // A picture gets a score exactly when the original shows something.
  claim (result is :identical | :decibels(_)) == any byte in before.bytes { byte > 0 }
  claim if result is :identical { before.bytes == after.bytes }
  claim if result is :decibels(_) { before.bytes != after.bytes }

  if before.bytes.all(byte => byte == 0) { return :nothing_in_view }
  var error = 0
  for i, byte in before.bytes {
    invariant error >= 0 and (error == 0) == (before.bytes[..i] == after.bytes[..i])

    error += (Int(byte) - after.bytes[i]).pow(2)
  }

  if error == 0 { return :identical }
  :decibels(10.0 * (255.0 * 255.0 * F64(before.bytes.size) / F64(error)).log10())
}

fn adler32(bytes: [u8]) -> u32 {
  var low = 1, high = 0
  for chunk in bytes.chunks(4096) {
    for byte in chunk {
      low += byte
      high += low
    }

    (low, high) = (low % 65_521, high % 65_521)
  }

  u32((high << 16) | low)
}

// Wraps the bytes as a zlib stream, with no compression.
fn stored_zlib(bytes: [u8]) -> List<u8> {
  var stream: List<u8> = [0x78, 0x01]
  for start in 0..=bytes.size by max_stored_block {
    block = bytes[start..].first_items(max_stored_block)
    stream.push(u8(block.size < max_stored_block))  // whether it's the last
    stream.put_le16(u16(block.size))
    stream.put_le16(~u16(block.size))
    stream.extend(block)
  }

  stream.put_be32(adler32(bytes))
  stream
}

fn add_chunk(edit file: List<u8>, name: Str, body: [u8]) {
  file.put_be32(u32(body.size))
  file.extend(name)
  file.extend(body)
  file.put_be32(crc.crc32(crc.crc32(0, name), body))
}

pub fn Picture.to_png(self) -> List<u8> {
  var header = List<u8>()
  header.put_be32(u32(@width))
  header.put_be32(u32(@height))
  header.extend([8, 2, 0, 0, 0])  // 8 bits for each of red, green and blue, and no interlacing

  var rows = List<u8>()
  for y in 0..@height {
    rows.push(0)  // no filter
    rows.extend(@row(y))
  }

  var file: List<u8> = [0x89, 'P', 'N', 'G', '\r', '\n', 0x1a, '\n']
  add_chunk(edit file, "IHDR", header)
  for part in stored_zlib(rows).chunks(1 << 20) { add_chunk(edit file, "IDAT", part) }
  add_chunk(edit file, "IEND", [])
  file
}
