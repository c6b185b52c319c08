// Makes the two kinds of link to this page, and follows them. A card's link has its two codes, and
// a shop's has the barber's guards.
import browser
import router
import widgets/toasts
import ../rules/card { Card }
import ../rules/cut_code { code_for, read_code }
import ../rules/hair_code { hair_code_for, read_hair_code }
import ../rules/kit { Kit }
import ../rules/kit_code { code_for_kit, read_kit_code }
import ../state/language { either }
import ../state/shop
import ./restoring { restore, say_restored }

const cut_parameter = "code"

// These are one letter each, so that a link that's cut short anywhere after one is known to be
// damaged.
const hair_parameter = "h"
const kit_parameter = "g"

pub fn card_link(card: Card) -> Text {
  (cut_code, hair_code) = (code_for(card.plan.request()), hair_code_for(card.hair_record()))
  link_with("{cut_parameter}={cut_code}&{hair_parameter}={hair_code}")
}

pub fn shop_link(kit: Kit) -> Text { link_with("{kit_parameter}={code_for_kit(kit)}") }

// This page's own address, with a query.
fn link_with(query: Str) -> Text { "{window.location.origin}{window.location.pathname}?{query}" }

live linked_cut = router.query(cut_parameter)
live linked_hair = router.query(hair_parameter)
live linked_kit = router.query(kit_parameter)

task follow_link {
  restart on @linked_cut, @linked_hair, @linked_kit

  has_codes = @linked_cut is not none or @linked_hair is not none
  if not has_codes and @linked_kit is none { return }
  if @linked_kit is some(kit_code) { follow_shop_link(kit_code) }

  // A link that has lost the cut's code is as damaged as one where it's empty.
  if has_codes { follow_card_link(@linked_cut else "", @linked_hair) }

  // They're taken out of the address, or a reload would undo whatever is changed next.
  router.replace("?")
}

fn follow_card_link(cut_code: Str, hair_code: Text?) {
  request = read_code(cut_code) catch _ {
    toasts.show(
      either("The code in this link is damaged.", "Bu bağlantıdaki kod bozuk."),
      kind: :error,
    )
    return
  }

  hair = hair_code.map(text => read_hair_code(text)) catch _ {
    restore(request, none)
    toasts.show(
      either(
        "Your cut is back, but the hair code in this link is damaged. Set today's hair yourself.",
        "Kesiminiz yüklendi, ancak bu bağlantıdaki saç kodu bozuk. Bugünkü saçınızı kendiniz girin.",
      ),
      kind: :error,
    )
    return
  }

  restore(request, hair)
  say_restored(hair is not none)
}

fn follow_shop_link(kit_code: Str) {
  if read_kit_code(kit_code) is some(kit) {
    shop.set_guards(kit)
    toasts.show(
      either("The barber's guards are set.", "Berberin tarakları yüklendi."),
      kind: :success,
    )
  } else {
    toasts.show(
      either(
        "This shop link is damaged, so the guards haven't changed.",
        "Bu dükkân linki bozuk, bu yüzden taraklar değişmedi.",
      ),
      kind: :error,
    )
  }
}
