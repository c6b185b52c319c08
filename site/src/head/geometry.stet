// Points and simple solids. Everything about the head is measured in millimetres, from a point
// between the ears at the level of the eyes. y is up, and the face looks along z.
import vectors

pub type Point = vectors.Vec3<F64>

pub fn point(x: F64, y: F64, z: F64) -> Point { vectors.Vec3 { x, y, z } }

pub fn mix(a: F64, b: F64, share: F64) -> F64 { a + (b - a) * share }

// Rises gently from 0 at `from` to 1 at `to`, whichever of them is the larger.
pub fn ease(from: F64, to: F64, x: F64) -> F64 {
  t = ((x - from) / (to - from)).clamp(0.0, 1.0)
  t * t * (3.0 - 2.0 * t)
}

pub fn unit(v: Point) -> Point { v / max(v.length(), 1e-9) }

// A solid is a function that gives roughly how far a point is outside it, and is negative inside.
pub fn ellipsoid(p: Point, center: Point, radii: Point) -> F64 {
  scaled = (p - center).over(radii)
  reach = scaled.length()
  if reach < 1e-6 { return -min(radii.x, min(radii.y, radii.z)) }
  reach * (reach - 1.0) / scaled.over(radii).length()
}

// A rod with round ends, which may be thicker at one than at the other.
pub fn rod(p: Point, from: Point, to: Point, from_radius: F64, to_radius: F64) -> F64 {
  axis = to - from
  along = ((p - from).dot(axis) / axis.dot(axis)).clamp(0.0, 1.0)
  (p - from - axis * along).length() - mix(from_radius, to_radius, along)
}

// Joins two solids, and fills the seam between them as if they were clay.
pub fn join(a: F64, b: F64, seam: F64) -> F64 {
  overlap = max(seam - (a - b).abs(), 0.0) / seam
  min(a, b) - overlap * overlap * seam / 4.0
}

pub fn carve(solid: F64, hollow: F64, seam: F64) -> F64 { -join(-solid, hollow, seam) }

// How far a point is from a solid, and which way is out.
pub data Bearing { distance: F64, normal: Point }

pub fn bearing(p: Point, solid: fn(Point) -> F64) -> Bearing {
  step = 0.2
  distance = solid(p)
  slope = point(
    solid(point(p.x + step, p.y, p.z)) - distance,
    solid(point(p.x, p.y + step, p.z)) - distance,
    solid(point(p.x, p.y, p.z + step)) - distance,
  )

  Bearing { distance, normal: unit(slope) }
}
