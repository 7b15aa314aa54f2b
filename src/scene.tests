import codec
import ./fixtures { cloud }
import ./grid { Cell }

const origin: Vec3<F32> = vec3(1.0, -2.0, 0.5)

fn small_scene() -> Scene {
  [a, b] = cloud(2, 1).map(splat => rounded.round_finely(splat, origin)) else panic("there are two")
  codebook = cloud(2, 2).map(splat => Shape.of(splat))
  Scene { origin, codebook, keepsakes: [a], others: [Rounded { ..b, source: :shared(1) }] }
}

fn problem(file: [u8]) -> Unreadable? {
  _ = unpack(file) catch e { return e }
  none
}

fn with_checksum(body: [u8]) -> List<u8> { concat([body, crc.crc32(0, body).le_bytes()]) }

test "any scene reads back" (
  codebook: List<Shape>,
  keepsakes: List<Rounded>,
  others: List<Rounded>,
) {
  scene = Scene { origin, codebook, keepsakes, others }
  expect decode(scene.encode()) == scene
}

test "a section of several streams reads back" {
  pair = [small_scene().keepsakes[0], small_scene().others[0]]
  scene = Scene { ..small_scene(), others: List.filled_by(splats_per_stream + 3, i => pair[i % 2]) }
  expect decode(scene.encode()) == scene
}

test "a shared shape comes from the codebook, and has to be in it" {
  scene = small_scene()
  expect unpack(scene.encode())[1].rotation == scene.codebook[1].rotation()
  expect unpack(Scene { ..scene, codebook: [scene.codebook[0]] }.encode()) fails :damaged
}

test "a changed or missing byte is refused" {
  file = small_scene().encode()
  for at in 0..file.size {
    var changed = copy file
    changed[at] ^= 16
    expect problem(changed)
      == if at < 4 { :not_packed } else if at == 4 { :other_version } else { :damaged }
    expect problem(file[..at]) == if at < 4 { :not_packed } else { :damaged }
  }
}

test "an origin that isn't finite is refused" {
  expect unpack(
    Scene { ..small_scene(), origin: vec3(0.0, F32.nan(), 0.0) }.encode()
  ) fails :damaged
}

test "a forged file is refused, or has only valid splats" (position: u16, byte: u8) {
  var body = small_scene().encode()
  body.truncate(body.size - 4)
  body[Int(position) % body.size] = byte
  splats = unpack(with_checksum(body)) catch _ { return }
  for splat in splats {
    expect splat.size.x > 0.0 and splat.size.y > 0.0 and splat.size.z > 0.0
    expect 0.0 < splat.opacity < 1.0 and splat.position.is_finite()
  }
}

// Returns a file whose sections have so many streams, and that has `size` bytes before its checksum
// if that's more than it needs.
fn with_streams(keepsakes: Size, others: Size, size: Size = 0, padding: u8 = 0) -> List<u8> {
  var body = Scene { origin, keepsakes: [] }.encode()
  body.truncate(body.size - 6)
  stream = block.encode_splats(small_scene().keepsakes)
  for count in [keepsakes, others] { write_streams(edit body, List.filled(count, stream)) }
  body.grow_to(max(size, body.size), padding)
  with_checksum(body)
}

test "beyond 64 streams, a file needs 16,384 bytes for each" {
  (keepsakes, others) = each((64, 0), (30, 34), (0, 64))
  expect unpack(with_streams(keepsakes, others)).size == 64
  expect problem(with_streams(keepsakes + 1, others)) == :too_dense
  expect problem(with_streams(keepsakes, others + 1, 16_383)) == :too_dense
  expect unpack(with_streams(keepsakes, others + 1, 16_384)).size == 65
}

test "padding is refused if it isn't needed, or isn't zeros" {
  expect problem(with_streams(1, 1, 200)) == :damaged
  expect problem(with_streams(1, 64, 16_385)) == :damaged
  expect problem(with_streams(1, 64, 16_384, padding: 1)) == :damaged
}

const upright = Shape { middle: 32, thin: 96, pivot: 3, turn: [511, 511, 511] }

// People keep these files for years. If this fails, the format has changed and needs a new version.
test "a file of version 1 still means the same" {
  first = Rounded {
    cell: Cell { shell: 9, level: 17, key: 0b101_001 },
    grade: 0,
    amounts: [896, 256, 256, 1152, 1024],
    source: :own(upright),
  }

  second = Rounded { ..first, grade: 3, amounts: [232, 8, 32, 128, 136], source: :shared(0) }
  scene = Scene { origin, codebook: [upright], keepsakes: [first], others: [second, first] }
  expect codec.hex(scene.encode())
    == "53504c54010000803f000000c00000003f0c170441bfeffbfe0000000000011810cc02c01600d201"
      + "a0018995d20e08837fdff7fc00000000011e24ab418200a00a106267748a49d11fbfbd2e2601c6c7"
      + "43531f98350f600033a8eebc"

  [a, b, _] = scene.splats() else panic("there are three")
  expect a.position == vec3(7.0, -8.0, 2.5) and a.rotation.parts == [0.0, 0.0, 0.0, 1.0]
  expect a.size == vec3(1.0, 0.5, 0.125) and a.color == vec3(0.75, 0.5, 0.25) and a.opacity == 0.25
  expect b.size == vec3(2.0, 1.0, 0.25)
    and b.color == vec3(0.375, 0.625, 0.375)
    and b.opacity == 0.25
}
