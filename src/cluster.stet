// A group of splats that one splat could stand for, and an estimate of the error if it did.
import vectors { Vec3 }
import ./camera
import ./candidate { Candidate }
import ./splat { Splat }
import ./symmetric { Symmetric }

// How much each kind of difference counts. They were tuned on the sample room.
const recolor_error = 8.0
const move_error = 0.5
const reshape_error = 0.3
const least_error = 1e-4  // so that nothing is merged while there's room to keep it

const slack = 0.03  // the thickness that a flat splat is taken to have, as a part of its variance
const most_widening = 3.0

// `mass` is how much it covers, and the position and `spread` are averaged by it. A splat's faint
// rim isn't drawn, so that's its area times the part of its opacity above the faintest. `scatter`
// is the part of the spread that comes from the members' being apart. The rest is as in a
// Candidate.
pub type Cluster {
  position: Vec3<F64>,
  spread: Symmetric,
  scatter: Symmetric,
  mass: F64,
  color: Vec3<F64>,
  weight: F64,
  detail: F64,
  blur: F64,
}

fn area(spread: Symmetric, blur: F64) -> F64 {
  spread.plus_diagonal(blur).adjugate().trace().abs().sqrt()
}

pub fn Cluster.of(one: Candidate) -> Cluster {
  size = one.splat.size.to_f64()
  spread = symmetric.stretching(size.times(size), one.splat.rotation)
  Cluster {
    position: one.splat.position.to_f64(),
    spread,
    scatter: Symmetric {},
    mass: max((one.splat.opacity - camera.faintest) * area(spread, one.blur), 1e-100),
    color: one.splat.color.to_f64(),
    weight: one.weight,
    detail: one.detail,
    blur: one.blur,
  }
}

// Returns how much more error there'd be if the two were one.
pub inline fn error_if_joined(a: Cluster, b: Cluster) -> F64 {
  recolored = (a.color - b.color).length_squared() * a.weight * b.weight / (a.weight + b.weight)

  // The gap is measured in the splats' own widths, so that they join along a surface and not across
  // it.
  both = a.spread + b.spread
  reach = both.plus_diagonal(a.blur + b.blur + slack * both.trace())
  gap = reach.distance_squared(a.position - b.position)
  mismatch = (a.spread - b.spread).square() / reach.square()

  // The lighter one is changed the most.
  at_stake = (a.detail * b.mass + b.detail * a.mass) / (a.mass + b.mass)
  recolor_error * recolored + at_stake * (least_error + move_error * gap + reshape_error * mismatch)
}

pub fn join(a: Cluster, b: Cluster) -> Cluster {
  (mass, weight) = (a.mass + b.mass, a.weight + b.weight)
  (part_a, part_b) = (a.mass / mass, b.mass / mass)
  apart = symmetric.outer(a.position - b.position) * (part_a * part_b)
  Cluster {
    position: a.position * part_a + b.position * part_b,
    spread: a.spread * part_a + b.spread * part_b + apart,
    scatter: a.scatter * part_a + b.scatter * part_b + apart,
    mass,
    color: a.color.mix(b.color, b.weight / weight),
    weight,
    detail: a.detail + b.detail,
    blur: a.blur * part_a + b.blur * part_b,
  }
}

// Returns the one splat. A Gaussian with the same spread as a solid patch covers only half of it,
// so if there's more mass than an opacity of 1 can hold, the splat is widened to close the gaps.
pub fn Cluster.merged(self) -> Candidate {
  overflow = max(1.0 - area(@spread, @blur) / @mass, 0.0)
  spread = @spread + @scatter * (most_widening * overflow)
  (variances, rotation) = spread.principal_axes()
  splat = Splat {
    position: @position.to_f32(),
    size: variances.map(variance => min(variance.sqrt(), F32.max_value())).to_f32(),
    rotation,
    color: @color.to_f32(),
    opacity: F32(min(camera.faintest + @mass / area(spread, @blur), 1.0)),
  }

  Candidate { splat, weight: @weight, detail: @detail, blur: @blur }
}
