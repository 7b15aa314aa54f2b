// A splat as it's stored: whole numbers, which are as fine or as coarse as it deserves.
part proofs/rounded

import vectors { Vec3, vec3 }
import ./grid { Cell }
import ./ply
import ./shape { Length, Shape }
import ./splat { Splat }

pub const coarsest_grade = 6
const steps_per_unit: F32 = 512.0
const neutral = 1024  // what a color difference of zero is stored as
const brightest: F32 = 4.0

// How coarsely a splat's channels are rounded. 0 is the finest.
pub type Grade = Int where 0 <= it <= coarsest_grade
pub type Amount = Int where 0 <= it <= 2048

// Color is stored as a brightness and two differences, since those vary less between neighbors than
// red, green and blue do. Opacity is stored as its square root, to be finer where it's faint.
// `shifts` has how many low bits are left out at each grade.
pub table Channel | shifts: [Shift; 7] {
  size            | [0, 1, 2, 2, 3, 3, 4]
  opacity         | [0, 3, 4, 5, 5, 6, 6]
  brightness      | [0, 1, 2, 3, 4, 5, 6]
  orange          | [0, 1, 2, 3, 4, 4, 5]
  green           | [0, 1, 2, 3, 4, 4, 5]
}

pub type Shift = Int where 0 <= it <= 7

// A shape is an entry of the scene's codebook, or is written out for this splat alone.
pub type ShapeSource = shared(Size) | own(Shape)

pub data Rounded { cell: Cell, grade: Grade, amounts: [Amount; 5], source: ShapeSource }

// Its shape is its own, or is in a codebook of this size.
pub spec fn Rounded.has_shape(self, codebook_size: Int) -> Bool {
  if @source is :shared(index) { index < codebook_size } else { true }
}

// Returns a channel's amount in the steps of grade 0.
pub fn Rounded.fine_amount(self, channel: Channel) -> Int {
  @amounts[Int(channel)] << channel.shifts[@grade]
}

pub fn Channel.in_steps_of(self, grade: Grade, fine_amount: Int) -> Int {
  shift = @shifts[grade]
  (fine_amount + ((1 << shift) >> 1)) >> shift
}

fn fine_steps(value: F32) -> Int {
  claim if -4.0 <= value <= 4.0 { (F64(result) - 512.0 * F64(value)).abs() <= 0.501 }

  (value * steps_per_unit + 0.5).floor().to_int_clamped(-2048, 2048)
}

// Returns the brightness, the orange and the green, in the steps of grade 0.
fn color_amounts(full: Vec3<F32>) -> (Int, Int, Int) {
  color = full.map(part => part.clamp(0.0, brightest))
  (
    fine_steps((color.x + 2.0 * color.y + color.z) / 4.0),
    neutral + fine_steps((color.x - color.z) / 2.0),
    neutral + fine_steps((2.0 * color.y - color.x - color.z) / 4.0),
  )
}

// Whether it has to be dimmed to be stored.
pub fn is_too_bright(color: Vec3<F32>) -> Bool {
  claim result == (color.x > 4.0 or color.y > 4.0 or color.z > 4.0)

  color.x > brightest or color.y > brightest or color.z > brightest
}

fn shade_of(steps: Int) -> F32 { max(F32(steps), 0.0) / steps_per_unit }

fn color_of(brightness: Int, orange: Int, green: Int) -> Vec3<F32> {
  vec3(
    shade_of(brightness + orange - green),
    shade_of(brightness + green - neutral),
    shade_of(brightness - orange - green + 2 * neutral),
  )
}

// `size` is the length that the longest axis of the shape should have.
pub fn round(splat: Splat, cell: Cell, grade: Grade, size: F32, source: ShapeSource) -> Rounded {
  claim result.cell == cell and result.grade == grade and result.source == source
  claim if grade == 0 {
    result.amounts[0] == shape.round_length(size)
      and result.amounts[1] == fine_steps(splat.opacity.sqrt())
      and (Int(result.amounts[2]), Int(result.amounts[3]), Int(result.amounts[4]))
        == color_amounts(splat.color)
  }

  (brightness, orange, green) = color_amounts(splat.color)
  amounts: [Amount; 5] = [
    Channel.size.in_steps_of(grade, shape.round_length(size)),
    Channel.opacity.in_steps_of(grade, fine_steps(splat.opacity.sqrt())),
    Channel.brightness.in_steps_of(grade, brightness),
    Channel.orange.in_steps_of(grade, orange),
    Channel.green.in_steps_of(grade, green),
  ]

  Rounded { cell, grade, amounts, source }
}

// An opacity is kept off 0 and 1, whose logits are infinite.
type Root = Int where 1 <= it <= 511

fn opacity_of(root: Root) -> F32 {
  claim 0.0 < result < 1.0

  (F32(root) / steps_per_unit) * (F32(root) / steps_per_unit)
}

// Every Rounded stands for a valid splat.
pub fn Rounded.restore(self, origin: Vec3<F32>, outline: Shape) -> Splat {
  claim result.is_valid()
  claim ply.can_write(result)
  claim identical(result.position, @cell.center(origin))
  claim result.size.y <= result.size.x and result.size.z <= result.size.x
  claim if @grade == 0 {
    identical(result.size.x, shape.length_of(min(@amounts[0], shape.largest_length)))
      and identical(result.opacity, opacity_of(@amounts[1].clamp(1, 511)))
      and identical(result.color, color_of(@amounts[2], @amounts[3], @amounts[4]))
  }

  root: Root = @fine_amount(:opacity).clamp(1, 511)
  proof logit_is_valid(root)
  size: Length = min(@fine_amount(:size), shape.largest_length)
  Splat {
    position: @cell.center(origin),
    size: outline.lengths(size),
    rotation: outline.rotation(),
    color: color_of(@fine_amount(:brightness), @fine_amount(:orange), @fine_amount(:green)),
    opacity: opacity_of(root),
  }
}

// It's within 1/255 of the original, or of the brightest that a file can hold.
spec fn is_near_shade(kept: F32, original: F32) -> Bool {
  (F64(kept) - min(F64(original), 4.0)).abs() < 1.0 / 255.0
}

spec fn is_near_color(kept: Vec3<F32>, original: Vec3<F32>) -> Bool {
  is_near_shade(kept.x, original.x)
    and is_near_shade(kept.y, original.y)
    and is_near_shade(kept.z, original.z)
}

// What's promised of a keepsake, in a room whose middle is `origin`. Its x is its longest axis.
pub spec fn is_faithful(kept: Splat, original: Splat, origin: Vec3<F32>) -> Bool {
  opaque

  grid.is_near(kept.position, original.position, origin, F64(original.girth() / 128.0))
    and is_near_color(kept.color, original.color)
    and is_near_shade(kept.opacity, original.opacity)
    and shape.is_near_length(kept.size.x, original.size.max_abs_component())
    and kept.size.y <= kept.size.x
    and kept.size.z <= kept.size.x
}

// A keepsake that isn't too bright isn't dimmed.
pub proof fn keeps_its_color(kept: Splat, original: Splat, origin: Vec3<F32>) {
  require is_faithful(kept, original, origin) and not is_too_bright(original.color)
  require original.is_captured()

  claim (F64(kept.color.x) - F64(original.color.x)).abs() < 1.0 / 255.0
    and (F64(kept.color.y) - F64(original.color.y)).abs() < 1.0 / 255.0
    and (F64(kept.color.z) - F64(original.color.z)).abs() < 1.0 / 255.0
}

// It has a shape of its own, and is restored as a splat that's faithful to the original.
pub spec fn Rounded.stands_for(self, original: Splat, origin: Vec3<F32>) -> Bool {
  opaque

  @source is :own(outline) and is_faithful(@restore(origin, outline), original, origin)
}

// Rounds a splat as finely as a keepsake deserves, with a shape of its own.
pub fn round_finely(splat: Splat, origin: Vec3<F32>) -> Rounded {
  claim result.source is :own(_)
  claim if splat.is_captured() and origin.is_finite() { result.stands_for(splat, origin) }

  cell = grid.cell_for(origin, splat.position, splat.girth() / 128.0)
  kept = round(splat, cell, 0, splat.size.max_abs_component(), :own(Shape.of(splat)))
  proof if splat.is_captured() and origin.is_finite() {
    sizes_are_in_range(splat)
    shape.length_stays_near(splat.size.max_abs_component())
    opacity_stays_near(splat.opacity)
    color_stays_near(splat.color, kept.amounts[2], kept.amounts[3], kept.amounts[4])
  }

  kept
}
