// A man's head with his eyes closed, modelled from simple solids. Each part is given for one side
// of the head, and mirrored.
import ./geometry { Point, carve, ellipsoid, join, point, rod }

pub fn head(p: Point) -> F64 {
  half = mirrored(p)
  var solid = bulk(p)
  if p.z > 10.0 and p.y < 50.0 { solid = with_face(half, solid) }
  if half.x > 55.0 { solid = join(solid, ear(half), 6.0) }
  solid
}

// The skull, the jaw and the neck. It's quick to measure, so it's also what hair lies on.
pub fn bulk(p: Point) -> F64 {
  skull = ellipsoid(p, point(0.0, 30.0, -6.0), point(75.0, 82.0, 96.0))
  face = ellipsoid(p, point(0.0, -24.0, 25.0), point(67.0, 84.0, 64.0))
  jaw = rod(mirrored(p), point(42.0, -68.0, 14.0), point(6.0, -98.0, 70.0), 16.0, 18.0)
  neck = rod(p, point(0.0, -50.0, -16.0), point(0.0, -190.0, -24.0), 52.0, 56.0)
  join(join(join(skull, neck, 34.0), face, 10.0), jaw, 18.0)
}

pub fn is_on_ear(p: Point) -> Bool { p.x.abs() > 60.0 and ear(mirrored(p)) < 1.5 }

// The fold is rounded, so that it leaves no crease down the middle of the face.
fn mirrored(p: Point) -> Point { point((p.x * p.x + 9.0).sqrt(), p.y, p.z) }

fn with_face(p: Point, bulk_solid: F64) -> F64 {
  cheekbone = ellipsoid(p, point(37.0, -24.0, 53.0), point(22.0, 21.0, 22.0))
  brow = rod(p, point(6.0, 19.0, 79.0), point(40.0, 19.0, 66.0), 9.0, 7.0)
  muzzle = ellipsoid(p, point(0.0, -68.0, 66.0), point(31.0, 29.0, 27.0))
  socket = ellipsoid(p, point(31.0, 1.0, 92.0), point(21.0, 9.0, 14.0))
  eyelid = ellipsoid(p, point(31.0, 0.0, 68.0), point(17.0, 12.0, 13.5))
  var solid = join(join(bulk_solid, cheekbone, 12.0), brow, 14.0)
  solid = join(carve(solid, socket, 10.0), eyelid, 3.0)
  solid = join(join(solid, muzzle, 10.0), lips(p), 4.0)
  join(solid, nose(p), 7.0)
}

fn nose(p: Point) -> F64 {
  bridge = rod(p, point(0.0, 4.0, 84.0), point(0.0, -33.0, 102.0), 6.5, 10.0)
  wing = rod(p, point(10.5, -38.0, 91.0), point(3.0, -22.0, 89.0), 7.0, 6.0)
  join(bridge, wing, 5.0)
}

fn lips(p: Point) -> F64 {
  upper = rod(p, point(3.0, -65.5, 91.5), point(23.0, -67.0, 82.5), 4.5, 2.0)
  lower = rod(p, point(2.0, -73.5, 90.0), point(21.0, -69.5, 82.5), 5.5, 2.0)
  min(upper, lower)
}

fn ear(p: Point) -> F64 {
  // An ear leans backward, and stands farther from the head at its back and its top.
  up = p.y + 16.0
  forward = p.z + 8.0 + up * 0.2
  local = point(p.x - 75.5 + forward * 0.42 - up * 0.16, up, forward)
  shell = ellipsoid(local, point(0.0, 5.0, 0.0), point(7.5, 24.0, 17.0))
  lobe = ellipsoid(local, point(0.0, -18.0, 2.0), point(5.5, 10.0, 9.5))
  rim_hollow = ellipsoid(local, point(8.5, 7.0, 0.0), point(5.0, 16.0, 11.0))
  bowl = ellipsoid(local, point(6.0, -3.0, 4.0), point(6.5, 9.0, 6.5))
  root = ellipsoid(local, point(-6.0, -1.0, 6.0), point(9.0, 22.0, 12.0))
  carve(carve(join(join(shell, lobe, 5.0), root, 3.0), rim_hollow, 4.0), bowl, 4.0)
}
