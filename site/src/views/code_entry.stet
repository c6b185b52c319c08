// The dialog where a card's codes are typed.
import widgets/dialog
import ../rules/cut_code { read_code }
import ../rules/hair_code { read_hair_code }
import ../rules/spelling { CodeProblem, symbols_in }
import ../state/language { either }
import ./restoring { restore, say_restored }

table Field | other: Field {
  cut       | :hair
  hair      | :cut
}

table explanation(field: Field, problem: CodeProblem) -> Text {
  :cut  | :wrong_size => either("A code has nine letters and digits.", "Kod dokuz harf ve rakamdan oluşur.")
  :cut  | :mistyped   => either("That isn't a code. Check each character.", "Kod hatalı. Karakterleri kontrol edin.")
  :hair | :wrong_size => either("A hair code has eleven or thirteen letters and digits.", "Saç kodu on bir ya da on üç harf ve rakamdan oluşur.")
  :hair | :mistyped   => either("That isn't a hair code. Check each character.", "Saç kodu hatalı. Karakterleri kontrol edin.")
}

table belongs_in(field: Field) -> Text {
  :cut  => either("That's the cut's code. It goes in the first field.", "Bu kesimin kodu. İlk kutuya yazın.")
  :hair => either("That's the hair code. It goes in the second field.", "Bu saç kodu. İkinci kutuya yazın.")
}

// Why this text isn't the kind of code that the field takes, if it isn't.
fn problem_in(field: Field, typed: Str) -> CodeProblem? {
  {
    match field {
      :cut => _ = read_code(typed)
      :hair => _ = read_hair_code(typed)
    }
  } catch problem {
    return problem
  }

  none
}

fn fault_in(field: Field, typed: Str) -> Text? {
  problem = try problem_in(field, typed)
  if problem_in(field.other, typed) is none { return belongs_in(field.other) }
  explanation(field, problem)
}

pub view CodeDialog(on.close) {
  var cut_code = ""
  var hair_code = ""
  var cut_fault: Text? = none
  var hair_fault: Text? = none

  fn submit() {
    // The hair code is optional, and a field that has only spaces or dashes counts as empty.
    typed_hair = if symbols_in(@hair_code).is_empty() { none } else { some(@hair_code) }
    (request, hair) = (read_code(@cut_code), typed_hair.map(text => read_hair_code(text))) catch _ {
      @cut_fault = fault_in(:cut, @cut_code)
      @hair_fault = if typed_hair is some(text) { fault_in(:hair, text) } else { none }
      return
    }

    restore(request, hair)
    say_restored(hair is not none)
    on.close()
  }

  <dialog.Dialog aria-labelledby="code-title" on.close={on.close()}>
    <h2 id="code-title">{either("The same as last time", "Geçen seferkinin aynısı")}</h2>
    <form on.submit={submit()}>
      <CodeField
        label={either("The code on your card", "Kartınızdaki kod")}
        typed={edit @cut_code}
        fault={edit @cut_fault}
        placeholder="XXX-XXX-XXX"
        autofocus
      />
      <CodeField
        label={either("Hair code (optional)", "Saç kodu (isteğe bağlı)")}
        typed={edit @hair_code}
        fault={edit @hair_fault}
        placeholder="XXXX-XXXX-XXX"
      />
      <footer>
        <button type="button" on.click={on.close()}>{either("Cancel", "Vazgeç")}</button>
        <button class="primary">{either("Restore the cut", "Kesimi yükle")}</button>
      </footer>
    </form>
  </dialog.Dialog>
}

view CodeField(label: Str, edit typed: Text, edit fault: Text?, ...input) {
  <label>
    {label}
    <input
      ...
      autocomplete="off"
      autocapitalize="characters"
      spellcheck="false"
      aria-invalid={@fault is not none}
      value={edit @typed}
      on.input={@fault = none}
    />
  </label>
  if @fault is some(found) { <p class="caution" role="alert">{found}</p> }
}
