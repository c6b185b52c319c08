import widgets/toasts
import ../state/language { either }

// Copies some text, and says whether that worked.
pub fn copy_out(text: Str) {
  if await Clipboard.write(text) {
    toasts.show(either("Copied {text}", "Kopyalandı: {text}"), kind: :success)
  } else {
    toasts.show(either("This browser wouldn't copy {text}", "Kopyalanamadı: {text}"), kind: :error)
  }
}
