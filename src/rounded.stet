// A splat as it's stored: whole numbers, which are as fine or as coarse as it deserves.
import vectors { Vec3, vec3 }
import ./grid { Cell }
import ./ply
import ./shape { Length, Shape }
import ./splat { Splat }

pub const coarsest_grade = 6
const steps_per_unit: F32 = 512.0
const neutral = 1024  // what a color difference of zero is stored as
const brightest: F32 = 4.0

// How coarsely a splat's channels are rounded. 0 is the finest.
pub type Grade = Int where 0 <= it <= coarsest_grade
pub type Amount = Int where 0 <= it <= 2048

// Color is stored as a brightness and two differences, since those vary less between neighbors than
// red, green and blue do. Opacity is stored as its square root, to be finer where it's faint.
// `shifts` has how many low bits are left out at each grade.
pub table Channel | shifts: [Shift; 7] {
  size            | [0, 1, 2, 2, 3, 3, 4]
  opacity         | [0, 3, 4, 5, 5, 6, 6]
  brightness      | [0, 1, 2, 3, 4, 5, 6]
  orange          | [0, 1, 2, 3, 4, 4, 5]
  green           | [0, 1, 2, 3, 4, 4, 5]
}

pub type Shift = Int where 0 <= it <= 7

// A shape is an entry of the scene's codebook, or is written out for this splat alone.
pub type ShapeSource = shared(Size) | own(Shape)

pub data Rounded { cell: Cell, grade: Grade, amounts: [Amount; 5], source: ShapeSource }

// Its shape is its own, or is in a codebook of this size.
pub spec fn Rounded.has_shape(self, codebook_size: Int) -> Bool {
  if @source is :shared(index) { index < codebook_size } else { true }
}

// Returns a channel's amount in the steps of grade 0.
pub fn Rounded.fine_amount(self, channel: Channel) -> Int {
  @amounts[Int(channel)] << channel.shifts[@grade]
}

pub fn Channel.in_steps_of(self, grade: Grade, fine_amount: Int) -> Int {
  shift = @shifts[grade]
  (fine_amount + ((1 << shift) >> 1)) >> shift
}

fn fine_steps(value: F32) -> Int {
  (value * steps_per_unit + 0.5).floor().to_int_clamped(-2048, 2048)
}

// `size` is the length that the longest axis of the shape should have.
pub fn round(splat: Splat, cell: Cell, grade: Grade, size: F32, source: ShapeSource) -> Rounded {
  color = splat.color.map(part => part.clamp(0.0, brightest))
  var amounts: [Amount; 5] = [0; 5]
  for channel in Channel.all {
    fine_amount = match channel {
      :size => shape.round_length(size)
      :opacity => fine_steps(splat.opacity.sqrt())
      :brightness => fine_steps((color.x + 2.0 * color.y + color.z) / 4.0)
      :orange => neutral + fine_steps((color.x - color.z) / 2.0)
      :green => neutral + fine_steps((2.0 * color.y - color.x - color.z) / 4.0)
    }

    amounts[Int(channel)] = channel.in_steps_of(grade, fine_amount)
  }

  Rounded { cell, grade, amounts, source }
}

// An opacity is kept off 0 and 1, whose logits are infinite.
type Root = Int where 1 <= it <= 511

fn opacity_of(root: Root) -> F32 {
  claim 0.0 < result < 1.0

  (F32(root) / steps_per_unit) * (F32(root) / steps_per_unit)
}

// The prover can't follow a logarithm in general, but it can try each of these.
proof fn logit_is_valid(root: Root) {
  claim ply.has_valid_logit(opacity_of(root))

  cases root
}

// Every Rounded stands for a valid splat.
pub fn Rounded.restore(self, origin: Vec3<F32>, outline: Shape) -> Splat {
  claim result.is_valid()
  claim ply.can_write(result)

  root: Root = @fine_amount(:opacity).clamp(1, 511)
  proof logit_is_valid(root)
  size: Length = min(@fine_amount(:size), shape.largest_length)
  brightness = @fine_amount(:brightness)
  (orange, green) = (@fine_amount(:orange) - neutral, @fine_amount(:green) - neutral)
  color = vec3(
    F32(brightness + orange - green),
    F32(brightness + green),
    F32(brightness - orange - green),
  )
  Splat {
    position: @cell.center(origin),
    size: outline.lengths(size),
    rotation: outline.rotation(),
    color: color.map(part => max(part, 0.0) / steps_per_unit),
    opacity: opacity_of(root),
  }
}

// Rounds a splat as finely as a keepsake deserves, with a shape of its own.
pub fn round_finely(splat: Splat, origin: Vec3<F32>) -> Rounded {
  claim result.source is :own(_)

  cell = grid.cell_for(origin, splat.position, splat.girth() / 128.0)
  round(splat, cell, 0, splat.size.max_abs_component(), :own(Shape.of(splat)))
}
