// A small renderer, which blends splats from front to back over black, and measures how much of
// each one is seen.
//
// A picture is cut into bands of rows, one for each core at a time, and a band into square tiles.
// A tile's row is one vector, and a tile stops as soon as nothing more can show through it.
import parallel
import ./camera { Camera, Sprite }
import ./picture { Picture }
import ./splat { Splat }

const tile_side = 16
const batch_size = 16_384
const most_opaque: F32 = 0.99
const too_dim: F32 = 1.0 / 1024.0  // Light that's weaker than this can't change a pixel.

type Row = [F32; tile_side]
type Plane = [Row; tile_side]

type Tile {
  left: Size,
  top: Size,
  light: Plane,  // how much of what's behind still shows through
  red: Plane = [[0.0; tile_side]; tile_side],
  green: Plane = [[0.0; tile_side]; tile_side],
  blue: Plane = [[0.0; tile_side]; tile_side],
}

// Pixels beyond the picture's edge start with no light, so nothing is seen there.
fn Tile.new(camera: Camera, left: Size, top: Size) -> Tile {
  var light: Plane = [[0.0; tile_side]; tile_side]
  for y in 0..min(tile_side, camera.height - top) {
    for x in 0..min(tile_side, camera.width - left) { light[y][x] = 1.0 }
  }

  Tile { left, top, light }
}

// Returns exp(-power) to within 0.0004, for a power that isn't negative.
inline fn falloff(power: F32) -> F32 {
  x = (if power < 8.0 { power } else { 8.0 }) * 0.125
  eighth_root = 1.0 + x * (-0.99997 + x * (0.4993 + x * (-0.1622 + x * 0.0311)))
  fourth_root = eighth_root * eighth_root
  root = fourth_root * fourth_root
  root * root
}

// Returns the sprite's opacity at each pixel of the tile's row y.
inline fn Tile.coverage(self, sprite: Sprite, y: Int) -> Row {
  dy = F32(@top + y) + 0.5 - sprite.y
  first_dx = F32(@left) + 0.5 - sprite.x - sprite.lean * dy
  var alphas: Row = [0.0; tile_side]
  for k in 0..tile_side {
    dx = first_dx + F32(k)
    alpha = sprite.opacity * falloff(sprite.xx * dx * dx + sprite.yy * dy * dy)
    capped = if alpha < most_opaque { alpha } else { most_opaque }
    alphas[k] = if alpha < camera.faintest { 0.0 } else { capped }
  }

  alphas
}

inline fn Tile.rows_of(self, sprite: Sprite) -> (Int, Int) {
  (max(Int(sprite.top) - @top, 0), min(Int(sprite.bottom) - @top, tile_side))
}

inline fn Tile.is_covered(self) -> Bool {
  var lit = u32(0)
  for y in 0..tile_side {
    for k in 0..tile_side {
      lit |= if @light[y][k] > too_dim { 1 } else { 0 }
    }
  }

  lit == 0
}

// Blends in the sprites that `order` lists, nearest first.
simd fn Tile.paint(edit self, sprites: [Sprite], order: [u32]) {
  for done, index in order {
    if done % 32 == 0 and @is_covered() { return }
    sprite = sprites[index]
    (first_row, end_row) = @rows_of(sprite)
    for y in first_row..end_row {
      alphas = @coverage(sprite, y)
      for k in 0..tile_side {
        share = alphas[k] * @light[y][k]
        @light[y][k] -= share
        @red[y][k] += share * sprite.color.x
        @green[y][k] += share * sprite.color.y
        @blue[y][k] += share * sprite.color.z
      }
    }
  }
}

// Projects the splats, and returns for each batch of them the sprites that touch each band.
fn project_all(camera: Camera, splats: [Splat]) -> List<List<List<Sprite>>> {
  parallel.filled_by(splats.size.ceil_div(batch_size), batch => {
    var bands = List.filled(camera.height.ceil_div(tile_side), List<Sprite>())
    for index in batch * batch_size..min((batch + 1) * batch_size, splats.size) {
      sprite = camera.project(splats[index], u32(index)) else continue
      for band in Int(sprite.top) / tile_side..Int(sprite.bottom).ceil_div(tile_side) {
        bands[band].push(sprite)
      }
    }

    bands
  })
}

// `tiles` has the positions in `sprites` of those that touch each tile, nearest first.
type Band { sprites: List<Sprite>, tiles: List<List<u32>> }

fn Band.new(camera: Camera, batches: [List<List<Sprite>>], number: Size) -> Band {
  var sprites = List<Sprite>()
  for batch in batches { sprites.extend(batch[number]) }
  var order = List.filled_by(sprites.size, i => (sprites[i].depth.bits(), u32(i)))
  order.sort_by_int(((depth, _)) => depth)

  var tiles = List.filled(camera.width.ceil_div(tile_side), List<u32>())
  for (_, index) in order {
    sprite = sprites[index]
    for column in Int(sprite.left) / tile_side..Int(sprite.right).ceil_div(tile_side) {
      tiles[column].push(index)
    }
  }

  Band { sprites, tiles }
}

fn to_byte(brightness: F32) -> u8 { u8((brightness * 255.0 + 0.5).to_int_clamped(0, 255)) }

pub fn draw(camera: Camera, splats: [Splat]) -> Picture {
  batches = project_all(camera, splats)
  row_size = 3 * camera.width
  var bytes = List.filled(row_size * camera.height, u8(0))
  bytes.parallel_chunks(row_size * tile_side, (start, edit rows) => {
    top = start / row_size
    band = Band.new(camera, batches, top / tile_side)
    for column, order in band.tiles {
      var tile = Tile.new(camera, column * tile_side, top)
      tile.paint(band.sprites, order)
      for y in 0..rows.size / row_size {
        for x in 0..min(tile_side, camera.width - tile.left) {
          at = y * row_size + 3 * (tile.left + x)
          rows[at] = to_byte(tile.red[y][x])
          rows[at + 1] = to_byte(tile.green[y][x])
          rows[at + 2] = to_byte(tile.blue[y][x])
        }
      }
    }
  })

  Picture { width: camera.width, height: camera.height, bytes }
}

// How much of a splat is seen, added up over pixels.
pub data Sight {
  weight: F32 = 0.0,    // its share of each pixel's color
  contrast: F32 = 0.0,  // that share, times the squared difference of its color from the pixel's
}

pub Sight is vector

// Follows the light through a painted tile again, now that its colors are known.
simd fn Tile.measure(edit self, sprites: [Sprite], order: [u32], edit sights: [Sight]) {
  for done, index in order {
    if done % 32 == 0 and @is_covered() { return }
    sprite = sprites[index]
    (first_row, end_row) = @rows_of(sprite)
    var weights: Row = [0.0; tile_side], contrasts: Row = [0.0; tile_side]
    for y in first_row..end_row {
      alphas = @coverage(sprite, y)
      for k in 0..tile_side {
        share = alphas[k] * @light[y][k]
        @light[y][k] -= share
        red = sprite.color.x - @red[y][k]
        green = sprite.color.y - @green[y][k]
        blue = sprite.color.z - @blue[y][k]
        weights[k] += share
        contrasts[k] += share * (red * red + green * green + blue * blue)
      }
    }

    sights[index] += Sight { weight: total(weights), contrast: total(contrasts) }
  }
}

inline fn total(row: Row) -> F32 {
  var quarter = [F32(0); 4]
  for k in 0..4 {
    quarter[k] = (row[k] + row[k + 4]) + (row[k + 8] + row[k + 12])
  }

  (quarter[0] + quarter[1]) + (quarter[2] + quarter[3])
}

// Returns how much of each splat is seen, from all of the cameras together.
pub fn measure(cameras: [Camera], splats: [Splat]) -> List<Sight> {
  var totals = List.filled(splats.size, Sight {})
  for camera in cameras {
    batches = project_all(camera, splats)
    bands = parallel.filled_by(camera.height.ceil_div(tile_side), number => {
      band = Band.new(camera, batches, number)
      var sights = List.filled(band.sprites.size, Sight {})
      for column, order in band.tiles {
        var tile = Tile.new(camera, column * tile_side, number * tile_side)
        light = tile.light
        tile.paint(band.sprites, order)
        tile.light = light
        tile.measure(band.sprites, order, edit sights)
      }

      List.filled_by(sights.size, i => (band.sprites[i].source, sights[i]))
    })

    for band in bands {
      for (source, sight) in band { totals[source] += sight }
    }
  }

  totals
}
