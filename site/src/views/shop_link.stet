// Carries the barber's guards from one browser to another.
import icons { Icon }
import widgets/toasts
import ../rules/kit_code { code_for_kit, read_kit_code }
import ../state/language { either }
import ../state/shop
import ./links { copy_out, link_with }

// It's one letter, so that a link that's cut short anywhere after it is still known to be a shop's.
pub const parameter = "g"

pub view CopyShopLink() {
  <button on.click={await copy_out(link_with("{parameter}={code_for_kit(shop.guards)}"))}>
    <Icon name={icons.link}/>
    {either("Copy shop link", "Dükkân linkini kopyala")}
  </button>
}

pub fn follow(linked: Str) {
  if read_kit_code(linked) is some(kit) {
    shop.set_guards(kit)
    toasts.show(
      either("The barber's guards are set.", "Berberin tarakları yüklendi."),
      kind: :success,
    )
  } else {
    toasts.show(
      either(
        "This shop link is damaged, so the guards haven't changed.",
        "Bu dükkân linki bozuk, bu yüzden taraklar değişmedi.",
      ),
      kind: :error,
    )
  }
}
