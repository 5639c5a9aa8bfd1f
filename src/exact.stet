// Says which side of a line or a plane a point is on, with no rounding error. Floats settle nearly
// every case, and big integers settle those that are too close to call.
import big { Integer }
import vectors
import ./mesh { Point }

pub type FlatPoint = vectors.Vec2<F64>

// How many binary digits an F64 has.
const float_digits = 53

// A determinant's rounding error is under 8e-16 of its terms' total size (Shewchuk, "Adaptive
// Precision Floating-Point Arithmetic", 1997), plus whatever its products lose by underflow.
fn is_clear(determinant: F64, size_of_terms: F64) -> Bool {
  determinant.abs() > 1e-15 * size_of_terms + 1e-250
}

// Returns 1 if a, b and c run counterclockwise, -1 if clockwise, and 0 if they're on one line.
pub fn turn(a: FlatPoint, b: FlatPoint, c: FlatPoint) -> Int {
  float_turn(a, b, c) else integer_turn(a, b, c)
}

// From a wildly distant point, rounding makes the others look like one. So if measuring from the
// first point doesn't settle it, the second is tried.
fn float_turn(a: FlatPoint, b: FlatPoint, c: FlatPoint) -> Int? {
  turn_from(a, b, c) else turn_from(b, c, a)
}

fn turn_from(a: FlatPoint, b: FlatPoint, c: FlatPoint) -> Int? {
  (u, v) = (b - a, c - a)
  (left, right) = (u.x * v.y, u.y * v.x)
  if is_clear(left - right, left.abs() + right.abs()) {
    return if left > right { 1 } else { -1 }
  }

  // A surface made from voxels has many points that line up along an axis.
  if (u.x == 0.0 or v.y == 0.0) and (u.y == 0.0 or v.x == 0.0) { return 0 }
  none
}

// Returns 1 if `point` is in front of the triangle abc, -1 if it's behind, and 0 if it's in its
// plane.
pub fn side(a: Point, b: Point, c: Point, point: Point) -> Int {
  float_side(a, b, c, point) else integer_side(a, b, c, point)
}

// As in `float_turn`. Swapping two pairs of points keeps the sign.
fn float_side(a: Point, b: Point, c: Point, point: Point) -> Int? {
  side_from(a, b, c, point) else side_from(b, a, point, c)
}

fn side_from(a: Point, b: Point, c: Point, point: Point) -> Int? {
  (u, v, w) = (b - a, c - a, point - a)
  left = vectors.vec3(u.y * v.z, u.z * v.x, u.x * v.y)
  right = vectors.vec3(u.z * v.y, u.x * v.z, u.y * v.x)
  determinant = (left - right).dot(w)
  if is_clear(determinant, (left.abs() + right.abs()).dot(w.abs())) {
    return if determinant > 0.0 { 1 } else { -1 }
  }

  spread = u.abs() + v.abs() + w.abs()
  if spread.x == 0.0 or spread.y == 0.0 or spread.z == 0.0 { return 0 }
  none
}

fn integer_turn(a: FlatPoint, b: FlatPoint, c: FlatPoint) -> Int {
  (x, _) = scaled_offsets(a.x, [b.x, c.x])
  (y, _) = scaled_offsets(a.y, [b.y, c.y])
  minor(x, y, 0, 1).sign()
}

fn integer_side(a: Point, b: Point, c: Point, point: Point) -> Int {
  integer_determinant(a, b, c, point).digits.sign()
}

// The number digits * 2^exponent.
pub data Scaled { digits: Integer, exponent: Int }

// Six times the tetrahedron's volume, which is negative if `point` is behind the triangle abc.
pub fn integer_determinant(a: Point, b: Point, c: Point, point: Point) -> Scaled {
  (x, x_exponent) = scaled_offsets(a.x, [b.x, c.x, point.x])
  (y, y_exponent) = scaled_offsets(a.y, [b.y, c.y, point.y])
  (z, z_exponent) = scaled_offsets(a.z, [b.z, c.z, point.z])
  var digits = Integer.from_int(0)
  for i in 0..3 {
    digits = digits.add(z[i].mul(minor(x, y, (i + 1) % 3, (i + 2) % 3)))
  }

  Scaled { digits, exponent: x_exponent + y_exponent + z_exponent }
}

fn minor(x: [Integer], y: [Integer], i: Int, j: Int) -> Integer {
  x[i].mul(y[j]).sub(x[j].mul(y[i]))
}

// Returns each value minus `origin`, in units of a power of two that makes them all whole, and
// that unit's exponent. Stretching an axis like that moves no point to another side.
fn scaled_offsets(origin: F64, values: [F64]) -> (List<Integer>, Int) {
  var lowest_exponent = origin.frexp().1
  for value in values { lowest_exponent = min(lowest_exponent, value.frexp().1) }
  start = scaled(origin, lowest_exponent)
  (values.map(value => scaled(value, lowest_exponent).sub(start)), lowest_exponent - float_digits)
}

fn scaled(value: F64, lowest_exponent: Int) -> Integer {
  (fraction, exponent) = value.frexp()
  digits = fraction.ldexp(float_digits).to_int() else panic("coordinates are finite")
  Integer.from_int(digits).shl(exponent - lowest_exponent)
}
