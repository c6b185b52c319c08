// Grows one hair from its root, in steps of equal length, so that it bends without stretching.
import math { tau }
import ../rules/cut { Styling }
import ./appearance { Texture }
import ./geometry { Bearing, Point, bearing, ease, mix, point, unit }
import ./mannequin { Root }
import ./sculpture

// A point along a hair, the way that the hair runs there, and the way out from the head.
pub data Knot { at: Point, heading: Point, normal: Point }

const down = point(0.0, -1.0, 0.0)
const whorl = point(8.0, 100.0, -58.0)
const parting = 30.0

// Hair that stood any higher would leave the picture.
const greatest_volume = 42.0

pub fn grow(root: Root, millimetres: F64, styling: Styling, texture: Texture) -> List<Knot> {
  site = root.site
  length = if is_on_lip(root) { min(millimetres, 9.0 + site.at.x.abs() * 0.3) } else { millimetres }
  steps = (length * 6.0 / min(texture.pitch, 54.0)).ceil().to_int_clamped(1, 18)
  step = length / F64(steps)
  lock = lock_of(site.at)
  stray = (root.luck - 0.5) * 0.22 + lock * 0.3
  fullness = 1.0 + lock.y * 0.3 + texture.coil * 0.3
  volume = min(volume_of(root, length, styling) * fullness, greatest_volume)

  var knots = List<Knot>(), at = site.at
  var skin = Bearing { distance: 0.0, normal: site.normal }
  for i in 0..steps {
    travelled = step * (F64(i) + 0.5)
    combed = unit(combing(root, at, styling) + stray + down * droop(root, travelled, styling))
    clearance = volume * (travelled / length * 1.6).clamp(0.0, 1.0).sqrt() + 0.6
    may_hang = travelled > 12.0 and not is_fringe(root, at)
    course = over_skin(combed, skin, clearance, step, may_hang)
    heading = coiled(course, skin.normal, travelled / texture.pitch + lock.x * 2.0, texture.coil)
    knots.push(Knot { at, heading, normal: skin.normal })
    at += heading * step

    // Measuring the head is most of the work, and the tip has no need of it.
    if i < steps - 1 { skin = bearing(at, sculpture.bulk) }
  }

  knots.push(Knot { ..knots[steps - 1], at })
  knots
}

// A moustache is always trimmed clear of the mouth.
fn is_on_lip(root: Root) -> Bool {
  root.site.area == :beard and root.site.at.y > -70.0 and root.site.at.x.abs() < 27.0
}

// Hairs that are rooted close together fall together. This gives each lock its own leaning, as
// three numbers from -0.5 to 0.5.
pub fn lock_of(at: Point) -> Point {
  cell = ((at + point(at.z, at.x, at.y) * 0.37) / 11.0).map(part => part.floor())
  seed = cell.dot(point(12.99, 78.23, 37.72))
  point(seed, seed * 1.7, seed * 2.3).map(part => (part.sin() * 4375.85).floor_mod(1.0) - 0.5)
}

// How far from the skin the hair comes to lie.
fn volume_of(root: Root, length: F64, styling: Styling) -> F64 {
  layer = mix(0.45, 1.0, root.luck.x)
  natural = 17.0 * length / (length + 26.0)
  frontness = ease(-30.0, 70.0, root.site.at.z)
  match root.site.area {
    :sides => layer * natural * 0.72
    :beard => layer * natural * 0.95
    :top => {
      extra = match styling {
        :forward => 0.0
        :parted => 0.35
        :swept_back => 0.6
        :lifted => 1.6 * ease(72.0, 40.0, root.site.at.x.abs())
      }

      layer * natural * (1.0 + extra * frontness)
    }
  }
}

// The way that the hair has been combed, at a point on its path.
fn combing(root: Root, at: Point, styling: Styling) -> Point {
  from = root.site.at
  if root.site.area == :beard {
    return point(if is_on_lip(root) { from.x / 28.0 } else { -from.x / 160.0 }, -1.0, 0.25)
  }

  fallen = point(0.0, -1.0, if from.z > -20.0 { -0.55 } else { -0.1 })
  if root.site.area == :sides { return fallen }
  from_whorl = unit(from - whorl)
  combed = match styling {
    :forward => from_whorl + point(fringe_sweep(from, at), 0.0, 0.3)
    :parted => point((from.x - parting).sign(), 0.3 * ease(30.0, 70.0, at.z), -0.5)
    :swept_back => point(from.x / 400.0, ease(0.0, 70.0, at.z), -1.0)
    :lifted => point(-0.3 + from.x / 300.0, 0.2 + ease(20.0, 70.0, at.z), -0.7)
  }

  // Behind the whorl and on the rim, hair falls the same way however the top is styled.
  behind = ease(-40.0, -85.0, at.z)
  rim = ease(700.0, 100.0, F64(root.site.height))
  styled = unit(combed).mix(unit(from_whorl + down * 1.2), behind).mix(fallen, rim * 0.8)

  // Once it has come down over the sides, it lies with them.
  styled.mix(fallen, ease(70.0, 35.0, at.y) * ease(60.0, 35.0, at.z))
}

fn is_fringe(root: Root, at: Point) -> Bool { root.site.area == :top and at.z > 50.0 }

// A long fringe is swept aside, so that it doesn't hide the face.
fn fringe_sweep(from: Point, at: Point) -> F64 {
  (from.x - 14.0).sign() * 3.5 * ease(60.0, 15.0, at.y) * ease(35.0, 60.0, at.z)
}

fn droop(root: Root, travelled: F64, styling: Styling) -> F64 {
  is_held = root.site.area == :top and styling != :forward
  travelled / if is_held { 160.0 } else { 70.0 }
}

// Steers along the skin, and toward the right height above it. Where the head curves away
// underneath, hair that's long enough hangs free.
fn over_skin(combed: Point, skin: Bearing, clearance: F64, step: F64, may_hang: Bool) -> Point {
  outward = combed.dot(skin.normal)
  along = unit(combed - skin.normal * outward)
  climb = ((clearance - skin.distance) / step).clamp(-0.45, 0.92)
  is_hanging = may_hang and skin.normal.y < 0.0 and outward > climb
  if is_hanging { return combed.mix(down, 0.75) }
  along * (1.0 - climb * climb).sqrt() + skin.normal * climb
}

fn coiled(course: Point, normal: Point, turns: F64, coil: F64) -> Point {
  if coil == 0.0 { return unit(course) }
  sideways = unit(course.cross(normal))
  veer = sideways * (turns * tau).cos() + sideways.cross(course) * (turns * tau).sin() * 0.8
  unit(course + veer * coil)
}
