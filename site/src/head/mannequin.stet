// The parts of the picture that no haircut changes: the skin, and where each hair is rooted.
import random
import ./geometry { Point, point, unit }
import ./mesh { Mesh, head_mesh }
import ./regions { Site, site_at }
import ./strand { Knot }
import ./trimmings

// `luck` is three numbers from 0 to 1, by which one hair differs from its neighbours.
pub data Root { site: Site, luck: Point }

// `sites` has one for each of the mesh's vertices.
pub data Mannequin { mesh: Mesh, sites: List<Site>, roots: List<Root>, eyebrows: List<List<Knot>> }

const hairs_per_square_millimetre = 0.3

pub fn Mannequin.new() -> Mannequin {
  mesh = head_mesh()
  sites = mesh.vertices.map(vertex => site_at(vertex.at, vertex.normal))

  // The seed is fixed, so that a cut always makes the same picture.
  var rng = random.new(1453), roots = List<Root>()
  for corners in mesh.corners.chunks(3) {
    (a, b, c) = (sites[corners[0]], sites[corners[1]], sites[corners[2]])
    if a.density + b.density + c.density == 0.0 { continue }
    size = (b.at - a.at).cross(c.at - a.at).length() / 2.0
    count = (size * hairs_per_square_millimetre + rng.float()).to_int_clamped()
    for _ in 0..count {
      site = site_within(a, b, c, edit rng)
      if rng.float() >= site.density { continue }
      roots.push(Root { site, luck: point(rng.float(), rng.float(), rng.float()) })
    }
  }

  Mannequin { mesh, sites, roots, eyebrows: trimmings.eyebrows() }
}

fn site_within(a: Site, b: Site, c: Site, edit rng: random.Rng) -> Site {
  (outward, across) = (rng.float().sqrt(), rng.float())
  at = a.at.mix(b.at.mix(c.at, across), outward)
  site_at(at, unit(a.normal + b.normal + c.normal))
}
