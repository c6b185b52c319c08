import icons { Icon }
import widgets/toasts
import ./state/easel { BrowserGraphics, Graphics }
import ./state/language { either }
import ./views/desk { Desk }
import ./views/mirror { Mirror }
import ./views/timeline { Timeline }

with Graphics = BrowserGraphics {}

view Page() {
  <main lang={language.current.name}>
    <Masthead/>
    <section class="stage" aria-label={either("Mirror", "Ayna")}>
      <div class="wall"><Mirror/></div>
      <Timeline/>
    </section>
    <Desk/>
    <toasts.ToastList
      label={either("Notices", "Bildirimler")}
      dismiss_label={either("Dismiss", "Kapat")}
    />
  </main>
}

view Masthead() {
  <header>
    <h1><Icon name={icons.scissors}/>{either("Haircut Card", "Tıraş Kartı")}</h1>
    <button lang={either("tr", "en")} on.click={language.switch()}>
      <Icon name={icons.languages}/>
      {either("Türkçe", "English")}
    </button>
  </header>
}
