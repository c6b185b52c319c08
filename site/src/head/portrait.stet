// Dresses the mannequin in the hair that a plan gives him.
import ../rules/cut { Styling }
import ../rules/look { When, length_at }
import ../rules/plan { Plan }
import ./appearance { Appearance }
import ./figure { Color, Figure, color }
import ./geometry { Point, ease, mix, point }
import ./mannequin { Mannequin, Root }
import ./regions { Site, from_lips }
import ./strand { Knot }
import ./trimmings

// Everything that a picture of the head depends on, apart from the way that it's turned.
pub data Sitting { plan: Plan, when: When, appearance: Appearance }

// A small or hasty picture needs fewer hairs, so `thinning` draws one in that many, and draws it
// wider.
pub fn portrait(mannequin: Mannequin, sitting: Sitting, thinning: Int = 1) -> Figure {
  var figure = Figure { corners: mannequin.mesh.corners }
  add_skin(edit figure, mannequin, sitting)
  add_features(edit figure, mannequin, sitting.appearance)
  trimmings.add_cape(edit figure)
  hair = color(sitting.appearance.hair.hex)
  for i in 0..mannequin.roots.size by thinning {
    root = mannequin.roots[i]
    knots = hair_at(root, sitting)
    shade = hair * (mix(0.7, 1.45, root.luck.y) + strand.lock_of(root.site.at).z * 0.75)
    width = 0.2 + 0.075 * F64(min(knots.size, 6))
    add_hair(edit figure, knots, shade, width * F64(thinning).sqrt())
  }

  figure
}

// The path of the hair that grows from a root. It's empty where the skin is bare.
pub fn hair_at(root: Root, sitting: Sitting) -> List<Knot> {
  is_cut = sitting.when != :before_cut
  length = millimetres_drawn(root.site, sitting)
  if length == 0.0 { return [] }

  // Real hair is uneven, so some of it is drawn short. None is drawn long.
  uneven = length * mix(0.82, 1.0, root.luck.z)
  styling = if is_cut { sitting.plan.cut.styling } else { Styling.forward }
  strand.grow(root, uneven, styling, sitting.appearance.texture)
}

fn millimetres_drawn(site: Site, sitting: Sitting) -> F64 {
  is_bare = site.margin_today(sitting.plan.shape_today) < 0.0
  if is_bare or sitting.when == :before_cut {
    return millimetres_at(site, sitting, is_bare: is_bare)
  }

  trimmed(site, sitting)
}

// Hair that would hang over the neckline is trimmed to it, and then grows on like shaved hair.
fn trimmed(site: Site, sitting: Sitting) -> F64 {
  margin = site.margin(sitting.plan.cut)
  regrown = millimetres_at(site, sitting, is_shaved: true)
  if margin < 0.0 { return regrown }
  length = millimetres_at(site, sitting)
  if site.area == :sides { min(length, margin + 2.0 + regrown) } else { length }
}

fn millimetres_at(
  site: Site,
  sitting: Sitting,
  is_shaved: Bool = false,
  is_bare: Bool = false,
) -> F64 {
  F64(length_at(sitting.plan, site.spot(is_shaved, is_bare: is_bare), sitting.when)) / 10.0
}

fn add_skin(edit figure: Figure, mannequin: Mannequin, sitting: Sitting) {
  skin = color(sitting.appearance.skin.hex)
  lips = skin.times(point(0.84, 0.68, 0.7))
  undergrowth = color(sitting.appearance.hair.hex) * 0.62
  for i, vertex in mannequin.mesh.vertices {
    bare = skin.mix(lips, ease(1.1, 0.8, from_lips(vertex.at)))
    shade = bare.mix(undergrowth, coverage(mannequin.sites[i], sitting))
    figure.add_vertex(vertex.at, vertex.normal, shade * vertex.light, Point.zero())
  }
}

fn add_features(edit figure: Figure, mannequin: Mannequin, appearance: Appearance) {
  (skin, hair) = (color(appearance.skin.hex), color(appearance.hair.hex))
  for knots in mannequin.eyebrows { add_hair(edit figure, knots, hair * 0.7, 0.5) }
  for side in [-1.0, 1.0] {
    add_line(edit figure, trimmings.lashes(side), hair * 0.3, 0.8)
  }

  add_line(edit figure, trimmings.mouth(), skin.times(point(0.3, 0.16, 0.16)), 0.55)
}

// How much of the skin is hidden by hair. A razor's line may pass between two vertices, so those
// that are near it get some of each side.
fn coverage(site: Site, sitting: Sitting) -> F64 {
  if site.density == 0.0 { return 0.0 }
  var margin = site.margin_today(sitting.plan.shape_today)
  if sitting.when != :before_cut { margin = min(margin, site.margin(sitting.plan.cut)) }
  kept = ease(-1.8, 1.8, margin)
  shaved = hidden_by(millimetres_at(site, sitting, is_shaved: true, is_bare: true))
  unshaved = hidden_by(millimetres_at(site, sitting))
  mix(shaved, unshaved, kept) * site.density * if site.area == :beard { 0.92 } else { 1.0 }
}

// Even a shaved scalp has a faint shadow.
fn hidden_by(millimetres: F64) -> F64 { 1.0 - 0.92 * (-millimetres / 3.4).exp() }

// A hair is darker at its root, where others shade it, and narrows to its tip.
fn add_hair(edit figure: Figure, knots: [Knot], shade: Color, width: F64) {
  for i, knot in knots {
    along = F64(i) / F64(knots.size - 1)
    lit = shade * mix(0.6, 1.25, along)
    grain = knot.heading * width * mix(0.6, 0.15, along * along)
    add_rung(edit figure, knot, lit, grain, is_first: i == 0)
  }
}

// A line narrows at both ends.
fn add_line(edit figure: Figure, knots: [Knot], shade: Color, width: F64) {
  for i, knot in knots {
    along = F64(i) / F64(knots.size - 1)
    grain = knot.heading * width * (0.3 + 2.8 * along * (1.0 - along))
    add_rung(edit figure, knot, shade, grain, is_first: i == 0)
  }
}

// Adds a ribbon's two edges at a knot, and joins them to the two before.
fn add_rung(edit figure: Figure, knot: Knot, shade: Color, grain: Point, is_first: Bool) {
  edge = figure.vertex_count()
  figure.add_vertex(knot.at, knot.normal, shade, grain)
  figure.add_vertex(knot.at, knot.normal, shade, -grain)
  if not is_first { figure.add_quad(edge - 2, edge) }
}
