// Symmetric 3 by 3 matrices, which describe ellipsoids in a form that can be averaged.
import vectors { Vec3, vec3 }
import extra/space { Mat3, Quat }

pub data Symmetric {
  xx: F64 = 0.0,
  yy: F64 = 0.0,
  zz: F64 = 0.0,
  xy: F64 = 0.0,
  xz: F64 = 0.0,
  yz: F64 = 0.0,
}

pub Symmetric is vector

pub inline fn outer(v: Vec3<F64>) -> Symmetric {
  Symmetric {
    xx: v.x * v.x,
    yy: v.y * v.y,
    zz: v.z * v.z,
    xy: v.x * v.y,
    xz: v.x * v.z,
    yz: v.y * v.z,
  }
}

// Returns the matrix that stretches by `values` along the axes of `rotation`.
pub fn stretching(values: Vec3<F64>, rotation: Quat<F32>) -> Symmetric {
  turn = Mat3.from_quat(rotation)
  outer(turn.x.to_f64()) * values.x
    + outer(turn.y.to_f64()) * values.y
    + outer(turn.z.to_f64()) * values.z
}

pub inline fn Symmetric.trace(self) -> F64 { @xx + @yy + @zz }

// Returns the sum of the squares of all nine elements.
pub inline fn Symmetric.square(self) -> F64 {
  @xx * @xx + @yy * @yy + @zz * @zz + 2.0 * (@xy * @xy + @xz * @xz + @yz * @yz)
}

// One step of Jacobi's method. It turns axes p and q until the element between them is zero. `pr`
// and `qr` are their elements with the third axis.
inline fn untwist(
  edit pp: F64,
  edit qq: F64,
  edit pq: F64,
  edit pr: F64,
  edit qr: F64,
  edit p: Vec3<F64>,
  edit q: Vec3<F64>,
) {
  if pq.abs() <= 1e-9 * (pp.abs() + qq.abs()) { return }
  cotangent = (qq - pp) / (2.0 * pq)
  tangent = F64(1).copysign(cotangent) / (cotangent.abs() + (cotangent * cotangent + 1.0).sqrt())
  cosine = 1.0 / (tangent * tangent + 1.0).sqrt()
  sine = tangent * cosine
  (pp, qq, pq) = (pp - tangent * pq, qq + tangent * pq, 0.0)
  (pr, qr) = (cosine * pr - sine * qr, sine * pr + cosine * qr)
  (p, q) = (p * cosine - q * sine, p * sine + q * cosine)
}

// Undoes `stretching`, by finding the eigenvalues and eigenvectors. Rounding can take a value of
// zero just below it, which is undone.
pub fn Symmetric.principal_axes(self) -> (Vec3<F64>, Quat<F32>) {
  var m = copy self, axes = Mat3.identity<F64>()
  for _ in 0..5 {
    untwist(edit m.xx, edit m.yy, edit m.xy, edit m.xz, edit m.yz, edit axes.x, edit axes.y)
    untwist(edit m.xx, edit m.zz, edit m.xz, edit m.xy, edit m.yz, edit axes.x, edit axes.z)
    untwist(edit m.yy, edit m.zz, edit m.yz, edit m.xy, edit m.xz, edit axes.y, edit axes.z)
  }

  rotation = Quat.from_mat3(axes) else panic("turning the axes keeps them at right angles")
  (vec3(m.xx, m.yy, m.zz).map(value => max(value, 0.0)), rotation.to_f32())
}

pub inline fn Symmetric.plus_diagonal(self, amount: F64) -> Symmetric {
  Symmetric { ..self, xx: @xx + amount, yy: @yy + amount, zz: @zz + amount }
}

// Returns the inverse times the determinant.
pub inline fn Symmetric.adjugate(self) -> Symmetric {
  Symmetric {
    xx: @yy * @zz - @yz * @yz,
    yy: @xx * @zz - @xz * @xz,
    zz: @xx * @yy - @xy * @xy,
    xy: @xz * @yz - @xy * @zz,
    xz: @xy * @yz - @xz * @yy,
    yz: @xy * @xz - @xx * @yz,
  }
}

// Returns the squared length of `v` in standard deviations, where this matrix is a covariance.
pub inline fn Symmetric.distance_squared(self, v: Vec3<F64>) -> F64 {
  (a, o) = (@adjugate(), outer(v))
  determinant = @xx * a.xx + @xy * a.xy + @xz * a.xz
  (a.xx * o.xx + a.yy * o.yy + a.zz * o.zz + 2.0 * (a.xy * o.xy + a.xz * o.xz + a.yz * o.yz))
    / determinant
}
