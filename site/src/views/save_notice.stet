// Says when a change couldn't be saved. A slot's own notice is always in English, so each slot
// turns that off, and is listed here.
import widgets/toasts
import ../state/language { either }
import ../state/shop
import ../state/visit

pub view SaveNotice() {
  task show_notice {
    run while visit.has_failed or shop.has_failed or language.has_failed
    restart on visit.has_failed, shop.has_failed, language.current

    // Unlike a plain toast, this one goes when its task is stopped.
    _ = await toasts.show_with_button(
      either(
        "Your changes couldn't be saved on this device.",
        "Değişiklikleriniz bu cihaza kaydedilemedi.",
      ),
      either("OK", "Anladım"),
      kind: :error,
      duration: 0s,
    )
  }
}
