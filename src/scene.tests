import ./fixtures { cloud }

const origin: Vec3<F32> = vec3(1.0, -2.0, 0.5)

fn small_scene() -> Scene {
  [a, b] = cloud(2, 1).map(splat => rounded.round_finely(splat, origin)) else panic("there are two")
  codebook = cloud(2, 2).map(splat => Shape.of(splat))
  Scene { origin, codebook, keepsakes: [a], others: [Rounded { ..b, source: :shared(1) }] }
}

fn problem(file: [u8]) -> Unreadable? {
  _ = unpack(file) catch e { return e }
  none
}

fn with_checksum(body: [u8]) -> List<u8> { concat([body, crc.crc32(0, body).le_bytes()]) }

test "any scene reads back" (
  codebook: List<Shape>,
  keepsakes: List<Rounded>,
  others: List<Rounded>,
) {
  scene = Scene { origin, codebook, keepsakes, others }
  expect decode(scene.encode()) == scene
}

test "a section of several streams reads back" {
  pair = [small_scene().keepsakes[0], small_scene().others[0]]
  scene = Scene { ..small_scene(), others: List.filled_by(splats_per_stream + 3, i => pair[i % 2]) }
  expect decode(scene.encode()) == scene
}

test "a shared shape comes from the codebook, and has to be in it" {
  scene = small_scene()
  expect unpack(scene.encode())[1].rotation == scene.codebook[1].rotation()
  expect unpack(Scene { ..scene, codebook: [scene.codebook[0]] }.encode()) fails :damaged
}

test "a changed or missing byte is refused" {
  file = small_scene().encode()
  for at in 0..file.size {
    var changed = copy file
    changed[at] ^= 16
    expect problem(changed)
      == if at < 4 { :not_packed } else if at == 4 { :other_version } else { :damaged }
    expect problem(file[..at]) == if at < 4 { :not_packed } else { :damaged }
  }
}

test "an origin that isn't finite is refused" {
  expect unpack(
    Scene { ..small_scene(), origin: vec3(0.0, F32.nan(), 0.0) }.encode()
  ) fails :damaged
}

test "a forged file is refused, or has only valid splats" (position: u16, byte: u8) {
  var body = small_scene().encode()
  body.truncate(body.size - 4)
  body[Int(position) % body.size] = byte
  splats = unpack(with_checksum(body)) catch _ { return }
  for splat in splats {
    expect splat.size.x > 0.0 and splat.size.y > 0.0 and splat.size.z > 0.0
    expect 0.0 < splat.opacity < 1.0 and splat.position.is_finite()
  }
}
