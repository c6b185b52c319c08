// What the card tells the barber. A length is always what's left, and never what comes off.
import ../rules/card { Card }
import ../rules/cut { BeardShape, Styling }
import ../rules/growth { is_edge_ready, is_shape_ready }
import ../rules/length { Area, length_of }
import ../rules/plan { Pass, Plan, has_tool }
import ./advice
import ./names { area_name, date_name, millimetres }
import ./phrase { Phrase, joined, phrase }

// `blend` is the passes of a blend, for the card to draw. Other lines have none.
pub data Instruction { title: Phrase, detail: Phrase, blend: List<Pass> = [] }

// They go from the top of the head down.
pub fn instructions_for(plan: Plan) -> List<Instruction> {
  var lines: List<Instruction> = [top_line(plan)]
  if not plan.crown_passes().is_empty() { lines.push(crown_line(plan)) }
  lines.push(Instruction { title: area_name(:sides), detail: describe(plan.sides) })
  lines.push(fade_line(plan))
  lines.push(Instruction {
    title: phrase("Neckline", "Ense"),
    detail: names.neckline_name(plan.cut.neckline),
  })

  lines.push(Instruction { title: area_name(:beard), detail: describe_beard(plan) })
  services = plan.cut.services.list().map(names.service_name)
  if not services.is_empty() {
    lines.push(Instruction { title: phrase("Finish", "Bakım"), detail: joined(services, ", ") })
  }

  lines
}

pub fn dates_for(card: Card) -> List<Instruction> {
  var lines: List<Instruction> = [
    Instruction { title: phrase("Date", "Tarih"), detail: date_name(card.date) },
    Instruction {
      title: phrase("Next visit", "Sonraki tıraş"),
      detail: date_name(card.next_visit()),
    },
  ]

  if card.long_enough_on() is some(day) {
    title = phrase("Long enough on", "Yeterince uzayacağı gün")
    lines.push(Instruction { title, detail: date_name(day) })
  }

  lines
}

// Each way in which today's cut differs from the one that the code stands for.
pub fn cautions_for(plan: Plan) -> List<Phrase> {
  // A card with no cautions holds no surprise, and one with no surprise has no cautions.
  claim result.is_empty() == is_just_as_asked(plan)

  var shortfalls = Area.all.filter_map(
    area => advice.shortfall(plan, area).map(reason => joined([area_name(area), reason], ": "))
  )

  if advice.shape_shortfall(plan) is some(caution) { shortfalls.push(caution) }
  if advice.edge_shortfall(plan) is some(caution) { shortfalls.push(caution) }
  shortfalls + advice.blend_notes(plan)
}

// Each area and the fade's start are as he asked, with no line or step, no short edge left from his
// last fade, and no bare part in the beard that he asks for.
spec fn is_just_as_asked(plan: Plan) -> Bool {
  (every area: Area { advice.is_as_asked(plan, area) })
    and is_edge_ready(plan, 0)
    and is_shape_ready(plan, 0)
    and (plan.cut.fade == :off or plan.fade.first()?.length == length_of(plan.cut.fade_start))
    and advice.count_lines(plan.fade_passes()) == 0
    and advice.count_lines(plan.crown_passes()) == 0
    and plan.top.length >= plan.sides.length
}

fn describe(pass: Pass) -> Phrase {
  length = millimetres(pass.length)
  match pass.tool {
    :blade(:razor) => phrase("Shave with a razor", "Usturayla kazınacak")
    :blade(blade) => phrase(
      "Clipper #{blade.number} ({length.en})",
      "Makineyle {blade.number} numara ({length.tr})",
    )
    :scissors => phrase("Scissors, leaving {length.en}", "Makasla, {length.tr} kalacak")
    :untouched => phrase("Don't shorten ({length.en})", "Kısaltılmayacak ({length.tr})")
  }
}

// Hair that's shorter than this stands as it likes.
const shortest_to_comb = 130

fn top_line(plan: Plan) -> Instruction {
  var parts: List<Phrase> = [describe(plan.top)]
  if plan.top.length >= shortest_to_comb { parts.push(combing(plan.cut.styling)) }
  Instruction { title: area_name(:top), detail: joined(parts, ", ") }
}

table combing(styling: Styling) -> Phrase {
  :forward    => phrase("combed forward", "öne taranacak")
  :parted     => phrase("parted at the side", "yandan ayrılacak")
  :lifted     => phrase("lifted at the front", "önü kaldırılacak")
  :swept_back => phrase("swept back", "geriye taranacak")
}

fn crown_line(plan: Plan) -> Instruction {
  (title, blend) = (phrase("Into the top", "Üste bağlama"), plan.crown_passes())
  if not has_tool(blend) { return Instruction { title, detail: names.leave_as_it_is } }
  Instruction { title, detail: in_order(blend), blend }
}

fn fade_line(plan: Plan) -> Instruction {
  (title, blend) = (phrase("Fade", "Geçiş (fade)"), plan.fade_passes())
  if blend.is_empty() { return Instruction { title, detail: names.fade_name(:off) } }
  Instruction {
    title,
    detail: joined([names.fade_name(plan.cut.fade), in_order(blend)], ": "),
    blend,
  }
}

fn in_order(passes: [Pass]) -> Phrase {
  joined(passes.map(pass => names.tool_name(pass.tool)), " → ")
}

fn describe_beard(plan: Plan) -> Phrase {
  if plan.leaves_beard_as_it_is() { return names.leave_as_it_is }
  shape = shaping(plan.cut.beard_shape)

  // This gives no length, since the one that's known is only that of the beard's shortest part.
  if not plan.has_chosen_beard {
    return joined([phrase("Don't shorten", "Kısaltılmayacak"), shape], ", ")
  }

  if plan.cut.lengths.at(:beard) == 0 { return phrase("Clean shave", "Sinekkaydı tıraş") }
  if plan.today.at(:beard) == 0 { return phrase("Don't shave", "Tıraş edilmeyecek") }
  joined([describe(plan.beard), shape], ", ")
}

table shaping(shape: BeardShape) -> Phrase {
  :full      => phrase("with natural edges", "hatlar doğal kalacak")
  :lined     => phrase("cheeks and neck lined up", "yanak ve boyun hattı alınacak")
  :goatee    => phrase("goatee only, shave the rest", "sadece top sakal kalacak")
  :moustache => phrase("moustache only, shave the rest", "sadece bıyık kalacak")
}
