import widgets/dialog
import widgets/toasts
import ./state/easel { BrowserGraphics, Graphics }
import ./state/language { either }
import ./state/steps
import ./state/visit
import ./views/desk { Desk }
import ./views/double_tap { DoubleTapGuard }
import ./views/masthead { Masthead }
import ./views/mirror { Mirror }
import ./views/save_notice { SaveNotice }
import ./views/timeline { Timeline }

with Graphics = BrowserGraphics {}

view Page() {
  <main
    lang={language.current.name}
    class.shows-card={steps.current == :card}
    class.shows-estimate={visit.estimated_from is not none}
  >
    <Masthead/>
    <section class="stage" aria-label={either("Mirror", "Ayna")}>
      <div class="wall"><Mirror/></div>
      <Timeline/>
    </section>
    <Desk/>
    <SaveNotice/>
    <dialog.ConfirmDialog/>
    <DoubleTapGuard/>
    <toasts.ToastList
      label={either("Notices", "Bildirimler")}
      dismiss_label={either("Dismiss", "Kapat")}
    />
  </main>
}
