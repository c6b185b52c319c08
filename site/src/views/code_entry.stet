// Brings back a cut from its code, which is either typed or in a link.
import widgets/dialog
import widgets/toasts
import ../rules/code { CodeProblem, read_code }
import ../state/language { either }
import ../state/steps
import ../state/visit

// A code doesn't say how long the hair is now, so the customer is taken to the step that asks.
fn restore(typed: Str) {
  restored = read_code(typed)
  steps.go_to(:today)
  visit.restore(restored)
  toasts.show(
    either(
      "Your cut is back. Now set today's hair.",
      "Kesiminiz yüklendi. Şimdi bugünkü saçınızı girin.",
    ),
    kind: :success,
  )
}

table explanation(problem: CodeProblem) -> Text {
  :wrong_size => either("A code has nine letters and digits.", "Kod dokuz harf ve rakamdan oluşur.")
  :mistyped   => either("That isn't a code. Check each character.", "Kod hatalı. Karakterleri kontrol edin.")
}

pub fn follow(linked: Str) {
  restore(linked) catch _ {
    toasts.show(
      either("The code in this link is damaged.", "Bu bağlantıdaki kod bozuk."),
      kind: :error,
    )
  }
}

pub view CodeDialog(on.close) {
  var typed = ""
  var problem: CodeProblem? = none

  fn submit() {
    restore(@typed) catch found {
      @problem = found
      return
    }

    on.close()
  }

  <dialog.Dialog aria-labelledby="code-title" on.close={on.close()}>
    <h2 id="code-title">{either("The same as last time", "Geçen seferkinin aynısı")}</h2>
    <form on.submit={submit()}>
      <label>
        {either("The code on your card", "Kartınızdaki kod")}
        <input
          autofocus
          autocomplete="off"
          autocapitalize="characters"
          spellcheck="false"
          placeholder="XXX-XXX-XXX"
          aria-invalid={@problem is not none}
          value={edit @typed}
          on.input={@problem = none}
        />
      </label>
      if @problem is some(found) { <p class="caution" role="alert">{explanation(found)}</p> }
      <footer>
        <button type="button" on.click={on.close()}>{either("Cancel", "Vazgeç")}</button>
        <button class="primary">{either("Restore the cut", "Kesimi yükle")}</button>
      </footer>
    </form>
  </dialog.Dialog>
}
