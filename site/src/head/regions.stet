// Where hair grows on the head, which area each place belongs to, and what a razor takes off.
import ../rules/cut { BeardShape, Cut, Height, Neckline, full_height }
import ../rules/length { Area }
import ../rules/look { Spot }
import ./geometry { Point, ease, mix }
import ./sculpture

// A place on the skin. `density` is 0 where nothing grows, and 1 well inside the hairline.
pub data Site { at: Point, normal: Point, area: Area, height: Height, density: F64 }

// Outlines are drawn on half of the head, as degrees round from the nose, and then a height.
const scalp: List<(F64, F64)> = [
  (-20.0, 70.0), (0.0, 69.0), (24.0, 71.0), (39.0, 70.0), (47.0, 54.0), (50.0, 36.0), (61.0, 19.0),
  (69.0, -2.0), (71.0, -22.0), (83.0, -22.0), (84.0, 4.0), (91.0, 18.0), (104.0, 20.0),
  (116.0, 4.0), (121.0, -28.0), (128.0, -56.0), (136.0, -82.0), (200.0, -86.0), (200.0, 200.0),
  (-20.0, 200.0),
]

const beard: List<(F64, F64)> = [
  (-20.0, -48.0), (12.0, -48.0), (19.0, -52.0), (27.0, -55.0), (45.0, -42.0), (62.0, -26.0),
  (69.0, -8.0), (83.0, -8.0), (84.0, -50.0), (86.0, -84.0), (64.0, -110.0), (35.0, -128.0),
  (-20.0, -130.0),
]

const sideburn_end = -20.0

pub fn site_at(at: Point, normal: Point) -> Site {
  angle = degrees_round(at)
  if at.y < sideburn_end and angle < 100.0 {
    density = ease(-5.0, 7.0, depth_in(beard, angle, at.y)) * ease(0.85, 1.1, from_lips(at))
    return Site { at, normal, area: :beard, height: full_height, density: off_ear(at, density) }
  }

  // The hairline is sharp round the face, and thins out at the nape.
  softness = mix(2.5, 9.0, ease(-40.0, -80.0, at.y))
  density = off_ear(at, ease(-softness, softness, depth_in(scalp, angle, at.y)))
  (area, share) = scalp_level(at, angle)
  Site { at, normal, area, height: (share * 1000.0).to_int_clamped(0, full_height), density }
}

fn degrees_round(at: Point) -> F64 { at.x.abs().atan2(at.z).to_degrees() }

fn off_ear(at: Point, density: F64) -> F64 {
  if sculpture.is_on_ear(at) { 0.0 } else { density }
}

// This is under 1 on the lips, and 1 at their edge.
pub fn from_lips(at: Point) -> F64 {
  if at.z < 60.0 { return 9.0 }
  (at.x / 24.0).hypot((at.y + 70.0 - at.x * at.x / 280.0) / 8.5)
}

// The levels dip toward the back of the head, as a barber's lines do.
fn scalp_level(at: Point, angle: F64) -> (Area, F64) {
  backness = ease(85.0, 165.0, angle)
  ridge = mix(60.0, 50.0, backness)
  if at.y < ridge {
    bottom = mix(-22.0, -80.0, backness)
    return (:sides, (at.y - bottom) / (ridge - bottom))
  }

  // The forelock has no sides below it, so it keeps its whole length.
  forelock = if at.z > 0.0 { (56.0 - at.x.abs()) / 14.0 } else { 0.0 }
  (:top, max((at.y - ridge) / mix(28.0, 48.0, backness), forelock))
}

// How far inside an outline a place is, in about millimetres. It's negative outside.
fn depth_in(outline: [(F64, F64)], angle: F64, height: F64) -> F64 {
  millimetres_a_degree = 1.3
  var nearest = F64.infinity(), is_inside = false
  for i, from in outline {
    to = outline[(i + 1) % outline.size]
    (edge_x, edge_y) = ((to.0 - from.0) * millimetres_a_degree, to.1 - from.1)
    (x, y) = ((angle - from.0) * millimetres_a_degree, height - from.1)
    along = ((x * edge_x + y * edge_y) / (edge_x * edge_x + edge_y * edge_y)).clamp(0.0, 1.0)
    nearest = min(nearest, (x - edge_x * along).hypot(y - edge_y * along))
    if (from.1 > height) != (to.1 > height) and x < edge_x * y / edge_y {
      is_inside = not is_inside
    }
  }

  if is_inside { nearest } else { -nearest }
}

pub fn Site.spot(self, is_shaved: Bool, is_bare: Bool = false) -> Spot {
  Spot { area: @area, height: @height, is_shaved, is_bare }
}

// How far the site is inside the lines that the razor leaves. It's negative if it's shaved.
pub fn Site.margin(self, cut: Cut) -> F64 {
  match @area {
    :top => far_inside
    :sides => neckline_margin(@at, cut.neckline)
    :beard => beard_margin(@at, cut.beard_shape)
  }
}

// The same for the outline of the beard that he has today. It's negative where his face is bare.
pub fn Site.margin_today(self, shape: BeardShape) -> F64 {
  if @area == :beard { beard_margin(@at, shape) } else { far_inside }
}

// Hair is trimmed to its margin, so where there's no line, any number would put a limit on it.
const far_inside = F64.infinity()

fn neckline_margin(at: Point, neckline: Neckline) -> F64 {
  if at.y > sideburn_end { return far_inside }
  match neckline {
    :natural => at.y + 96.0
    :square => min(at.y + 70.0, 43.0 + max(0.0, at.y + 70.0) * 0.4 - at.x.abs())
    :round => 54.0 - (at.x * 0.88).hypot(at.y - sideburn_end)
  }
}

fn beard_margin(at: Point, shape: BeardShape) -> F64 {
  across = at.x.abs()
  match shape {
    :full => far_inside
    :lined => {
      below_cheek = mix(-70.0, -22.0, ease(70.0, 8.0, at.z)) - at.y
      above_throat = at.y + 84.0 + at.z * 0.62
      max(min(below_cheek, above_throat), goatee_margin(at))
    }
    :goatee => goatee_margin(at)
    :moustache => min(min(30.0 - across, at.y + 70.0), at.z - 60.0)
  }
}

fn goatee_margin(at: Point) -> F64 { min(33.0 - at.x.hypot(max(0.0, at.y + 78.0)), at.z - 52.0) }
