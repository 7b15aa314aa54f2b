// Finds shapes for splats to share.
//
// The shapes form a binary tree, in which each one is the average of those below it. A splat goes
// down the tree only as far as a closer match is worth its bits, so weak splats share a few common
// shapes, and one that's very prominent may keep its own.
import vectors { Vec3, vec3 }
import extra/space { Mat3, Quat }
import ./candidate { Candidate }
import ./rounded { Rounded, ShapeSource }
import ./shape { Shape }
import ./symmetric { Symmetric }

const most_examples = 32_768
const deepest = 12
const fewest_to_split = 48  // splats, below which two more shapes don't pay for themselves
const own_shape_bits = 48.0
const mismatch_error = 1.0
const most_widening = 2.0

// `form` is the rounded shape's, and `center` is the exact average that it was made from.
type Entry { shape: Shape, form: Symmetric, center: Symmetric, children: (Size, Size)? = none }

pub type Codebook { entries: List<Entry> }

type Example { form: Symmetric, weight: F64 }

// Returns a shape as a matrix of length 1. Two such matrices are close if the shapes look alike,
// however their axes are numbered.
fn form_of(size: Vec3<F32>, rotation: Quat<F32>) -> Symmetric {
  proportions = size.to_f64().normalize() else vec3(1.0, 1.0, 1.0).normalize_or_zero()
  symmetric.stretching(proportions, rotation)
}

fn average(examples: [Example]) -> Symmetric {
  var sum = Symmetric {}, weight = 0.0
  for example in examples {
    sum += example.form * example.weight
    weight += example.weight
  }

  sum / weight
}

fn Entry.new(center: Symmetric) -> Entry {
  (lengths, rotation) = center.principal_axes()
  outline = Shape.of_axes(lengths.to_f32(), Mat3.from_quat(rotation))
  Entry {
    shape: outline,
    form: form_of(outline.lengths(shape.unit_length), outline.rotation()),
    center,
  }
}

// Moves the examples into two clusters by k-means, and returns where the second starts. That's at
// one end if they're all alike.
fn divide(edit examples: [Example], center: Symmetric) -> Size {
  far = examples.max_by(example => (example.form - center).square()) else return 0
  var first = center + (far.form - center) * 0.01, second = center, count: Size = 0
  for _ in 0..6 {
    count = 0
    for i in 0..examples.size {
      if (examples[i].form - first).square() < (examples[i].form - second).square() {
        examples.swap(i, count)
        count += 1
      }
    }

    if count == 0 or count == examples.size { break }
    (first, second) = (average(examples[..count]), average(examples[count..]))
  }

  count
}

// Adds the tree for these examples, each of which stands for `stride` splats, and returns its root.
fn Codebook.grow(edit self, edit examples: [Example], stride: Size, depth: Int) -> Size {
  root = @entries.size
  @entries.push(Entry(average(examples)))
  if depth == deepest or examples.size * stride < fewest_to_split { return root }
  count = divide(edit examples, @entries[root].center)
  if 0 < count < examples.size {
    first = @grow(edit examples[..count], stride, depth + 1)
    second = @grow(edit examples[count..], stride, depth + 1)
    @entries[root].children = (first, second)
  }

  root
}

pub fn train(splats: [Candidate]) -> Codebook {
  var book = Codebook { entries: [] }
  if splats.is_empty() { return book }
  stride = splats.size.ceil_div(most_examples)
  var examples = List.filled_by(splats.size / stride, i => {
    one = splats[i * stride]
    Example { form: form_of(one.splat.size, one.splat.rotation), weight: one.detail.sqrt() }
  })

  _ = book.grow(edit examples, stride, 0)
  book
}

// A needle that's made wider covers far more than it did, however little of it was seen.
fn Entry.is_too_wide_for(self, one: Candidate) -> Bool {
  lengths = @shape.lengths(shape.unit_length).to_f64()
  girth = lengths.y * one.splat.size.to_f64().length() / lengths.length()
  (girth * girth + one.blur).sqrt() > most_widening * one.width()
}

// Returns the splat's shape, and how long its longest axis has to be to keep its overall size.
pub fn Codebook.choose(self, one: Candidate, price: F64) -> (ShapeSource, F32) {
  form = form_of(one.splat.size, one.splat.rotation)
  var best: Size? = none, least_cost = price * own_shape_bits, at: Size = 0
  for depth in 0..=deepest {
    entry = @entries.get(at) else break
    cost = mismatch_error * one.detail * (form - entry.form).square() + price * F64(depth)
    if cost < least_cost and not entry.is_too_wide_for(one) { (best, least_cost) = (at, cost) }
    (a, b) = entry.children else break
    at = if (form - @entries[a].center).square() < (form - @entries[b].center).square() {
      a
    } else {
      b
    }
  }

  index = best else return (:own(Shape.of(one.splat)), one.splat.size.max_abs_component())
  unit_size = @entries[index].shape.lengths(shape.unit_length).length()
  (:shared(index), F32(one.splat.size.to_f64().length() / unit_size))
}

pub fn Codebook.shapes(self) -> List<Shape> { @entries.map(entry => entry.shape) }

// Returns just the shapes that the splats use, and renumbers the splats to match. The commonest
// come first, since small numbers are the cheapest to store.
pub fn keep_used(shapes: [Shape], edit splats: [Rounded]) -> List<Shape> {
  claim every splat in splats { splat.has_shape(result.size) }

  var uses = List.filled(shapes.size, 0)
  for i, splat in splats {
    invariant every done in splats[..i] {
      if done.source is :shared(index) { index < uses.size and uses[index] > 0 }
    }

    if splat.source is :shared(index) { uses[index] += 1 }
  }

  indexes = List.filled_by(uses.size, i => i)
  prove every i in 0..uses.size {
    if uses[i] > 0 { indexes[i] == i and indexes.count(k => uses[k] > 0) > 0 }
  }

  used = indexes.filter(i => uses[i] > 0).sorted_by(i => -uses[i])

  var numbers = List.filled(uses.size, 0)
  for number, index in used {
    invariant every each in numbers { each == 0 or each < used.size }

    numbers[index] = number
  }

  for edit splat in splats {
    if splat.source is :shared(index) { splat.source = :shared(numbers[index]) }
  }

  used.map(index => shapes[index])
}
