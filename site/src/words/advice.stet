// What the customer is told when he can't have just what he asked for.
import ../rules/growth { weeks_for_area, weeks_for_cut }
import ../rules/length { Area }
import ../rules/plan { Plan }
import ./names { millimetres }
import ./phrase { Phrase, phrase }

pub fn weeks(count: Int) -> Phrase { phrase(count.with_noun("week", "weeks"), "{count} hafta") }

pub fn verdict(plan: Plan) -> Phrase {
  count = weeks_for_cut(plan.today, plan.cut.lengths)
  if count == 0 {
    return phrase("Your hair is long enough for this cut", "Saçınız bu kesim için yeterince uzun")
  }

  wait = weeks(count)
  phrase("This cut needs {wait.en} of growth", "Bu kesim için {wait.tr} uzatmak gerek")
}

// Says why an area won't have the length that was asked for. It's none if the area will.
pub fn shortfall(plan: Plan, area: Area) -> Phrase? {
  (wanted, left) = (plan.cut.lengths.at(area), plan.pass(area).length)
  if left == wanted { return none }
  (asked, given) = (millimetres(wanted), millimetres(left))
  if left > wanted {
    return phrase(
      "The barber has no {asked.en} guard, so it will be {given.en}.",
      "Berberde {asked.tr} tarak yok, bu yüzden {given.tr} olacak.",
    )
  }

  wait = weeks(weeks_for_area(plan.today, plan.cut.lengths, area))
  phrase(
    "{asked.en} needs {wait.en} of growth. Today it stays at {given.en}.",
    "{asked.tr} için {wait.tr} uzaması gerek. Bugün {given.tr} kalıyor.",
  )
}
