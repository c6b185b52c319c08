// Brings back a cut from its code, and today's hair from a hair code. They're either typed or in a
// link.
import widgets/dialog
import widgets/toasts
import ../rules/cut { Request }
import ../rules/cut_code { read_code }
import ../rules/estimate { HairRecord }
import ../rules/hair_code { read_hair_code }
import ../rules/spelling { CodeProblem, symbols_in }
import ../state/language { either }
import ../state/steps
import ../state/visit

// It's one letter, so that a link that's cut short anywhere after it is known to be damaged.
pub const hair_parameter = "h"

// No code says just how long the hair is now, so the customer is taken to the step that asks.
fn restore(request: Request, hair: HairRecord?) {
  steps.go_to(:today)
  visit.restore(request)
  if hair is some(record) { visit.restore_hair(record) }
}

fn say_restored(has_hair: Bool) {
  notice = if has_hair {
    either(
      "Your cut is back. Now check today's hair.",
      "Kesiminiz yüklendi. Şimdi bugünkü saçınızı kontrol edin.",
    )
  } else {
    either(
      "Your cut is back. Now set today's hair.",
      "Kesiminiz yüklendi. Şimdi bugünkü saçınızı girin.",
    )
  }

  toasts.show(notice, kind: :success)
}

pub fn follow(linked: Str, linked_hair: Text?) {
  request = read_code(linked) catch _ {
    toasts.show(
      either("The code in this link is damaged.", "Bu bağlantıdaki kod bozuk."),
      kind: :error,
    )
    return
  }

  hair = linked_hair.map(text => read_hair_code(text)) catch _ {
    restore(request, none)
    toasts.show(
      either(
        "Your cut is back, but the hair code in this link is damaged. Set today's hair yourself.",
        "Kesiminiz yüklendi, ancak bu bağlantıdaki saç kodu bozuk. Bugünkü saçınızı kendiniz girin.",
      ),
      kind: :error,
    )
    return
  }

  restore(request, hair)
  say_restored(hair is not none)
}

table cut_explanation(problem: CodeProblem) -> Text {
  :wrong_size => either("A code has nine letters and digits.", "Kod dokuz harf ve rakamdan oluşur.")
  :mistyped   => either("That isn't a code. Check each character.", "Kod hatalı. Karakterleri kontrol edin.")
}

table hair_explanation(problem: CodeProblem) -> Text {
  :wrong_size => either("A hair code has eleven or thirteen letters and digits.", "Saç kodu on bir ya da on üç harf ve rakamdan oluşur.")
  :mistyped   => either("That isn't a hair code. Check each character.", "Saç kodu hatalı. Karakterleri kontrol edin.")
}

fn fault_in_cut_code(typed: Str) -> Text? {
  _ = read_code(typed) catch problem {
    _ = read_hair_code(typed) catch _ { return cut_explanation(problem) }
    return either(
      "That's the hair code. It goes in the second field.",
      "Bu saç kodu. İkinci kutuya yazın.",
    )
  }

  none
}

fn fault_in_hair_code(typed: Str) -> Text? {
  _ = read_optional_hair_code(typed) catch problem {
    _ = read_code(typed) catch _ { return hair_explanation(problem) }
    return either(
      "That's the cut's code. It goes in the first field.",
      "Bu kesimin kodu. İlk kutuya yazın.",
    )
  }

  none
}

fn read_optional_hair_code(typed: Str) -> HairRecord? {
  if symbols_in(typed).is_empty() { none } else { read_hair_code(typed) }
}

pub view CodeDialog(on.close) {
  var cut_code = ""
  var hair_code = ""
  var cut_fault: Text? = none
  var hair_fault: Text? = none

  fn submit() {
    (request, hair) = (read_code(@cut_code), read_optional_hair_code(@hair_code)) catch _ {
      @cut_fault = fault_in_cut_code(@cut_code)
      @hair_fault = fault_in_hair_code(@hair_code)
      return
    }

    restore(request, hair)
    say_restored(hair is not none)
    on.close()
  }

  <dialog.Dialog aria-labelledby="code-title" on.close={on.close()}>
    <h2 id="code-title">{either("The same as last time", "Geçen seferkinin aynısı")}</h2>
    <form on.submit={submit()}>
      <CodeField
        label={either("The code on your card", "Kartınızdaki kod")}
        typed={edit @cut_code}
        fault={edit @cut_fault}
        placeholder="XXX-XXX-XXX"
        autofocus
      />
      <CodeField
        label={either("Hair code (optional)", "Saç kodu (isteğe bağlı)")}
        typed={edit @hair_code}
        fault={edit @hair_fault}
        placeholder="XXXX-XXXX-XXX"
      />
      <footer>
        <button type="button" on.click={on.close()}>{either("Cancel", "Vazgeç")}</button>
        <button class="primary">{either("Restore the cut", "Kesimi yükle")}</button>
      </footer>
    </form>
  </dialog.Dialog>
}

view CodeField(label: Str, edit typed: Text, edit fault: Text?, ...input) {
  <label>
    {label}
    <input
      ...
      autocomplete="off"
      autocapitalize="characters"
      spellcheck="false"
      aria-invalid={@fault is not none}
      value={edit @typed}
      on.input={@fault = none}
    />
  </label>
  if @fault is some(found) { <p class="caution" role="alert">{found}</p> }
}
