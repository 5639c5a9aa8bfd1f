// Measures what a closed surface encloses. Floats do for an ordinary bone. On one with a spike to
// a wildly distant point they can get even the sign wrong, so big integers take over.
import big { Integer }
import math
import vectors { vec3 }
import ./exact
import ./mesh { Face, Point }

// Which way a surface faces. It's neither if the surface has no inside.
pub type Side = inward | outward | neither

// A size that's too small for a float is 0, and the side is still right.
pub data Volume { size: F64, side: Side }

// Adds up the cones from `apex` to the members' faces. Any apex gives the same answer, but a near
// one rounds less.
pub fn enclosed(members: [Size], apex: Point, face_at: fn(Size) -> Face) -> Volume {
  total = math.sum_of(members, index => {
    face = face_at(index)
    (face.a - apex).dot(face.normal())
  })

  // Each cone is off by under 1e-15 of the size of its terms, plus what they lose by underflow.
  size_of_terms = math.sum_of(members, index => size_of_cone_terms(face_at(index), apex))
  if total.abs() > 1e-7 * size_of_terms + 1e-250 {
    return Volume { size: total.abs() / 6.0, side: if total < 0.0 { :inward } else { :outward } }
  }

  integer_enclosed(members, apex, face_at)
}

fn size_of_cone_terms(face: Face, apex: Point) -> F64 {
  (u, v) = ((face.b - face.a).abs(), (face.c - face.a).abs())
  terms = vec3(u.y * v.z + u.z * v.y, u.z * v.x + u.x * v.z, u.x * v.y + u.y * v.x)
  terms.dot((face.a - apex).abs())
}

fn integer_enclosed(members: [Size], apex: Point, face_at: fn(Size) -> Face) -> Volume {
  // Six times the volume is total * 2^exponent.
  var total = Integer.from_int(0), exponent = 0
  for index in members {
    Face { a, b, c } = face_at(index)
    cone = exact.integer_determinant(apex, a, b, c)
    lowest = min(exponent, cone.exponent)
    total = total.shl(exponent - lowest).add(cone.digits.shl(cone.exponent - lowest))
    exponent = lowest
  }

  size = total.abs().divide_to_float(Integer.from_int(6).shl(-exponent))
    else panic("coordinates are within 1e60")
  Volume {
    size,
    side: if total.sign() < 0 { :inward } else if total.sign() > 0 { :outward } else { :neither },
  }
}
