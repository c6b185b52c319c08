// What the customer is told when he can't have just what he asked for.
import ../rules/blend { is_smooth, leaves_line }
import ../rules/growth {
  is_edge_ready, is_shape_ready, needed_at_edge, wants_larger_shape, weeks_for_area, weeks_for_cut,
  weeks_for_edge, weeks_for_shape,
}
import ../rules/length { Area, length_of }
import ../rules/plan { Pass, Plan }
import ./names { beard_shape_name, millimetres }
import ./phrase { Phrase, phrase }

pub fn weeks(count: Int) -> Phrase { phrase(count.with_noun("week", "weeks"), "{count} hafta") }

pub fn verdict(plan: Plan) -> Phrase {
  count = weeks_for_cut(plan)
  if count == 0 {
    return phrase("Your hair is long enough for this cut", "Saçınız bu kesim için yeterince uzun")
  }

  wait = weeks(count)
  phrase("This cut needs {wait.en} of growth", "Bu kesim için {wait.tr} uzatmak gerek")
}

// An area is cut to the length that he asked for, or isn't touched if it's a beard that he hasn't
// chosen.
pub spec fn is_as_asked(plan: Plan, area: Area) -> Bool {
  if area == :beard and not plan.has_chosen_beard { return plan.beard.tool == :untouched }
  plan.pass(area).tool != :untouched and plan.pass(area).length == plan.cut.lengths.at(area)
}

// Says why an area won't be cut to the length that was asked for. It's none if the area will,
// or if no length was asked for.
pub fn shortfall(plan: Plan, area: Area) -> Phrase? {
  claim (result is none) == is_as_asked(plan, area)

  if area == :beard and not plan.has_chosen_beard { return none }
  (wanted, left) = (plan.cut.lengths.at(area), plan.pass(area).length)
  is_uncut = plan.pass(area).tool == :untouched
  if left == wanted and not is_uncut { return none }
  (asked, given) = (millimetres(wanted), millimetres(left))
  if left >= wanted and is_uncut {
    return phrase(
      "The barber has no {asked.en} guard, so it will be left as it is.",
      "Berberde {asked.tr} tarak yok, bu yüzden olduğu gibi kalacak.",
    )
  }

  if left > wanted {
    return phrase(
      "The barber has no {asked.en} guard, so it will be {given.en}.",
      "Berberde {asked.tr} tarak yok, bu yüzden {given.tr} olacak.",
    )
  }

  wait = weeks(weeks_for_area(plan.today, plan.cut.lengths, area))
  phrase(
    "{asked.en} needs {wait.en} of growth. Today it stays at {given.en}.",
    "{asked.tr} için {wait.tr} uzaması gerek. Bugün {given.tr} kalıyor.",
  )
}

// Says that the last fade's edge is too short for this cut, if it is.
pub fn edge_shortfall(plan: Plan) -> Phrase? {
  claim (result is none) == is_edge_ready(plan, 0)

  (last, count) = (try plan.last_fade, weeks_for_edge(plan))
  if count == 0 { return none }
  (needed, edge) = (millimetres(needed_at_edge(last, plan.cut)), millimetres(length_of(last.edge)))
  wait = weeks(count)
  phrase(
    "Last fade: {needed.en} needs {wait.en} of growth. Its shortest part is {edge.en} today.",
    "Önceki geçiş: {needed.tr} için {wait.tr} uzaması gerek. En kısa yeri bugün {edge.tr}.",
  )
}

// Says that the beard that he asks for has to grow where he has none today, if it does.
pub fn shape_shortfall(plan: Plan) -> Phrase? {
  claim (result is none) == is_shape_ready(plan, 0)

  count = weeks_for_shape(plan)
  if count == 0 { return none }
  (shape, wait) = (beard_shape_name(plan.cut.beard_shape), weeks(count))
  asked = millimetres(plan.cut.lengths.at(:beard))
  phrase(
    "Beard shape: {shape.en} ({asked.en}) needs {wait.en} of growth. Part of it is bare today.",
    "Sakal şekli: {shape.tr} ({asked.tr}) için {wait.tr} uzaması gerek. Bugün bir kısmı tıraşlı.",
  )
}

// Says why a man who has less than a Full beard is given no wait for one, while he has chosen no
// length for it.
pub fn full_beard_hint(plan: Plan) -> Phrase? {
  claim (result is not none)
    == (not plan.has_chosen_beard and plan.cut.beard_shape == :full and plan.shape_today != :full)

  if not (plan.leaves_beard_as_it_is() and wants_larger_shape(plan)) { return none }
  phrase(
    "Part of this shape is bare today. Choose a length to see the wait.",
    "Bu şeklin bir kısmı bugün tıraşlı. Bekleme süresini görmek için bir boy seçin.",
  )
}

pub fn blend_notes(plan: Plan) -> List<Phrase> {
  var notes = line_warnings(plan.fade_passes()) + line_warnings(plan.crown_passes())
  if fade_shortfall(plan) is some(note) { notes.insert(0, note) }
  if step_above_sides(plan) is some(note) { notes.push(note) }
  if plan.top.length < plan.sides.length and plan.top.tool != :untouched {
    notes.push(
      phrase(
        "The top will be shorter than the sides, which leaves a step.",
        "Üst yanlardan kısa olacak, arada basamak kalır.",
      )
    )
  }

  notes
}

// Says why the fade won't start from the length that was asked for.
fn fade_shortfall(plan: Plan) -> Phrase? {
  start = length_of(plan.cut.fade_start)
  if plan.cut.fade == :off or plan.fade.first()?.length == start { return none }
  (asked, sides) = (millimetres(start), millimetres(plan.sides.length))
  if plan.sides.length <= start {
    return phrase(
      "At {sides.en}, the sides are too short to fade down to {asked.en}.",
      "Yanlar {sides.tr} olduğu için {asked.tr} boyundan geçiş yapılamaz.",
    )
  }

  first = plan.fade.first() else return phrase(
    "The barber has no {asked.en} guard, so there's no fade.",
    "Berberde {asked.tr} tarak yok, bu yüzden geçiş yapılamıyor.",
  )

  given = millimetres(first.length)
  phrase(
    "The barber has no {asked.en} guard, so the fade starts at {given.en}.",
    "Berberde {asked.tr} tarak yok, bu yüzden geçiş {given.tr} ile başlıyor.",
  )
}

// Sides that are being grown don't yet reach the edge of the top.
fn step_above_sides(plan: Plan) -> Phrase? {
  edge = min(plan.rim.length, plan.top.length)
  if is_smooth(plan.sides.length, edge) { return none }
  shortest = millimetres(edge)
  phrase(
    "The top isn't cut below {shortest.en}, so there's a step until the sides have grown.",
    "Üst {shortest.tr} altına inmeyecek, yanlar uzayana kadar basamak kalır.",
  )
}

pub spec fn count_lines(passes: [Pass]) -> Int {
  range_list(1, passes.size).count(i => leaves_line(passes[i - 1].length, passes[i].length))
}

fn line_warnings(passes: [Pass]) -> List<Phrase> {
  claim result.size == count_lines(passes)

  var warnings = List<Phrase>()
  for i in 1..passes.size {
    if not leaves_line(passes[i - 1].length, passes[i].length) { continue }
    (below, above) = (millimetres(passes[i - 1].length), millimetres(passes[i].length))
    warnings.push(
      phrase(
        "No guard between {below.en} and {above.en}, so a line may show.",
        "{below.tr} ile {above.tr} arasında tarak yok, iz kalabilir.",
      )
    )
  }

  warnings
}
