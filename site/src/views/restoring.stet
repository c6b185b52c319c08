// Brings back a cut from its code, and today's hair from a hair code, whether they were typed or
// came in a link.
import widgets/toasts
import ../rules/cut { Request }
import ../rules/estimate { HairRecord }
import ../state/language { either }
import ../state/steps
import ../state/visit

// No code says just how long the hair is now, so the customer is taken to the step that asks.
pub fn restore(request: Request, hair: HairRecord?) {
  steps.go_to(:today)
  visit.restore(request)
  if hair is some(record) { visit.restore_hair(record) }
}

pub fn say_restored(has_hair: Bool) {
  notice = if has_hair {
    either(
      "Your cut is back. Now check today's hair.",
      "Kesiminiz yüklendi. Şimdi bugünkü saçınızı kontrol edin.",
    )
  } else {
    either(
      "Your cut is back. Now set today's hair.",
      "Kesiminiz yüklendi. Şimdi bugünkü saçınızı girin.",
    )
  }

  toasts.show(notice, kind: :success)
}
