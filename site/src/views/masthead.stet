import icons { Icon }
import widgets/dialog
import ../state/language { either }
import ../state/steps
import ../state/visit
import ./code_entry { CodeDialog }

pub view Masthead() {
  var is_entering_code = false

  <header>
    <h1><Icon name={icons.scissors}/>{either("Haircut Card", "Tıraş Kartı")}</h1>
    <button on.click={@is_entering_code = true}>
      <Icon name={icons.ticket}/>
      {either("Enter code", "Kod gir")}
    </button>
    <button class="terse" on.click={await start_over()}>
      <Icon name={icons.user_plus}/>
      <span>{either("New customer", "Yeni müşteri")}</span>
    </button>
    <button lang={either("tr", "en")} on.click={language.switch()}>
      <Icon name={icons.languages}/>
      {either("Türkçe", "English")}
    </button>
  </header>
  if @is_entering_code { <CodeDialog on.close={@is_entering_code = false}/> }
}

fn start_over() {
  is_sure = await dialog.confirm(
    either("Start again for a new customer?", "Yeni müşteri için baştan başlansın mı?"),
    detail: either(
      "This clears the hair and the cut. The barber's guards are kept.",
      "Saç ve kesim bilgileri silinir. Berberin tarakları saklanır.",
    ),
    accept: either("Start again", "Baştan başla"),
    decline: either("Cancel", "Vazgeç"),
  )

  if not is_sure { return }
  visit.start_over()
  steps.go_to(:today)
}
