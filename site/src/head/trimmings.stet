// What makes the head a customer and not a statue: eyebrows, lashes, a mouth and a barber's cape.
import math { tau }
import random
import ./figure { Color, Figure, color }
import ./geometry { Point, bearing, ease, mix, point, unit }
import ./sculpture
import ./strand { Knot }

// The hairs of both eyebrows.
pub fn eyebrows() -> List<List<Knot>> {
  var rng = random.new(7), hairs = List<List<Knot>>()
  for side in [-1.0, 1.0] {
    for _ in 0..330 {
      outward = rng.float().pow(1.25)
      arch = 16.0 + 4.5 * (outward * 2.5).sin()
      x = mix(11.0, 50.0, outward)
      y = arch + (rng.float() - 0.5) * mix(7.5, 2.5, outward * outward)
      rise = mix(3.2, -2.2, outward.sqrt())
      hairs.push(line_on_face([(side * x, y), (side * (x + 4.5), y + rise)]))
    }
  }

  hairs
}

pub fn lashes(side: F64) -> List<Knot> {
  curve_on_face(t => (side * mix(17.0, 47.0, t), mix(-2.5, -1.0, t) - 16.0 * t * (1.0 - t)))
}

pub fn mouth() -> List<Knot> {
  curve_on_face(t => (mix(-24.0, 24.0, t), -67.3 - 9.0 * t * (1.0 - t)))
}

fn curve_on_face(place_at: fn(F64) -> (F64, F64)) -> List<Knot> {
  line_on_face(List.filled_by(15, i => place_at(F64(i) / 14.0)))
}

// Takes places as they're seen from the front, and lays a line through them on the skin.
fn line_on_face(places: [(F64, F64)]) -> List<Knot> {
  points = places.map(((x, y)) => on_face(x, y))
  List.filled_by(points.size, i => {
    normal = bearing(points[i], sculpture.head).normal
    heading = unit(points[min(i + 1, points.size - 1)] - points[max(i - 1, 0)])
    Knot { at: points[i] + normal * 0.8, heading, normal }
  })
}

fn on_face(x: F64, y: F64) -> Point {
  var at = point(x, y, 105.0)
  for _ in 0..12 { at.z -= sculpture.head(at) }
  at
}

const cape_panels = 240

// Each ring round the neck has a height, a half width, a half depth and a colour. The first ones
// are the paper strip that's tucked under the collar.
const cape_rings: List<(F64, F64, F64, Int)> = [
  (-126.0, 52.0, 52.0, 0xf6f1e7),
  (-126.5, 57.0, 57.0, 0xf6f1e7),
  (-134.0, 57.5, 57.5, 0xf6f1e7),
  (-134.0, 59.0, 59.0, 0x14606b),
  (-144.0, 60.5, 60.5, 0x14606b),
  (-146.0, 64.0, 62.0, 0x0f4d56),
  (-156.0, 88.0, 72.0, 0x1b7480),
  (-170.0, 124.0, 85.0, 0x1b7480),
  (-186.0, 156.0, 96.0, 0x1b7480),
  (-215.0, 178.0, 108.0, 0x1b7480),
]

pub fn add_cape(edit figure: Figure) {
  for ring in 0..cape_rings.size {
    for panel in 0..=cape_panels {
      at = on_cape(ring, panel)
      around = on_cape(ring, panel + 1) - on_cape(ring, panel - 1)
      downward =
        on_cape(min(ring + 1, cape_rings.size - 1), panel) - on_cape(max(ring - 1, 0), panel)
      corner = figure.vertex_count()
      figure.add_vertex(at, unit(downward.cross(around)), cape_color(ring, panel), Point.zero())
      if ring > 0 and panel > 0 { figure.add_quad(corner - cape_panels - 2, corner - 1) }
    }
  }
}

fn on_cape(ring: Int, panel: Int) -> Point {
  (height, width, depth, _) = cape_rings[ring]
  angle = tau * F64(panel) / F64(cape_panels)
  folds = ease(-146.0, -200.0, height) * 0.035 * ((angle * 9.0).sin() + (angle * 14.0).cos() * 0.6)

  // The collar sits lower at the throat than at the nape.
  dip = 11.0 * angle.cos()
  point(
    width * angle.sin() * (1.0 + folds),
    height - dip,
    depth * angle.cos() * (1.0 + folds) - 21.5,
  )
}

fn cape_color(ring: Int, panel: Int) -> Color {
  is_pinstripe = ring > 5 and panel % 6 == 0
  color(cape_rings[ring].3) * if is_pinstripe { 1.9 } else { 0.85 }
}
