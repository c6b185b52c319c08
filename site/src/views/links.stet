// Copies links to this page, and follows them.
import browser
import router
import widgets/toasts
import ../state/language { either }
import ./code_entry
import ./shop_link

// This page's own address, with a query.
pub fn link_with(query: Str) -> Text {
  "{window.location.origin}{window.location.pathname}?{query}"
}

pub fn copy_out(text: Str) {
  if await Clipboard.write(text) {
    toasts.show(either("Copied {text}", "Kopyalandı: {text}"), kind: :success)
  } else {
    toasts.show(either("This browser wouldn't copy {text}", "Kopyalanamadı: {text}"), kind: :error)
  }
}

live linked_code = router.query("code")
live linked_hair = router.query(code_entry.hair_parameter)
live linked_kit = router.query(shop_link.parameter)

task follow_link {
  restart on @linked_code, @linked_hair, @linked_kit

  has_codes = @linked_code is not none or @linked_hair is not none
  if not has_codes and @linked_kit is none { return }
  if @linked_kit is some(linked) { shop_link.follow(linked) }

  // A link that has lost the cut's code is as damaged as one where it's empty.
  if has_codes { code_entry.follow(@linked_code else "", @linked_hair) }

  // They're taken out of the address, or a reload would undo whatever is changed next.
  router.replace("?")
}
