// The finished card, to show to the barber and to keep.
import browser
import codec
import icons { Icon }
import widgets/toasts
import ../card/picture { paint_card }
import ../rules/card { Card }
import ../rules/cut_code { code_for }
import ../rules/hair_code { hair_code_for }
import ../state/easel
import ../state/language { either, spoken }
import ../state/visit
import ../words/instructions { Instruction, cautions_for, dates_for, instructions_for }
import ./clipboard { copy_out }
import ./links { card_link }

live code_text = code_for(visit.todays_plan.request())

pub view CardStep(card: Card) {
  <h2 class="sr-only">{either("Your card", "Kartınız")}</h2>
  <div class="actions">
    <button id="save-picture" class="primary" on.click={save_picture()}>
      <Icon name={icons.download}/>
      {either("Save picture", "Resmi kaydet")}
    </button>
    <button on.click={await copy_out(@code_text)}>
      <Icon name={icons.copy_icon}/>
      {either("Copy code", "Kodu kopyala")}
    </button>
    <button on.click={await copy_out(card_link(card))}>
      <Icon name={icons.link}/>
      {either("Copy link", "Linki kopyala")}
    </button>
  </div>
  <canvas
    id="card"
    role="img"
    aria-label={either("Your haircut card", "Tıraş kartınız")}
    on.mount={await keep_painted(element)}
  ></canvas>
  <CardText card={card}/>
}

// The card's words, for someone who can't see the picture.
view CardText(card: Card) {
  <ul class="sr-only card-text">
    <Lines lines={instructions_for(card.plan)}/>
    for i, caution in cautions_for(card.plan) key i { <li>{spoken(caution)}</li> }
    <Lines lines={dates_for(card)}/>
    <li>{either("Code: {@code_text}", "Kod: {@code_text}")}</li>
    <li>"{either("Hair code", "Saç kodu")}: {hair_code_for(card.hair_record())}"</li>
  </ul>
}

view Lines(lines: [Instruction]) {
  for i, line in lines key i { <li>"{spoken(line.title)}: {spoken(line.detail)}"</li> }
}

fn keep_painted(canvas: HTMLCanvasElement) {
  loop {
    (painted, looks, mishaps) = (visit.todays_card, visit.looks, easel.mishaps)
    if painted is some(card) { paint_card(canvas, card, looks) }
    await until visit.todays_card != painted or visit.looks != looks or easel.mishaps != mishaps
  }
}

fn save_picture() {
  png = png_of(document.element("canvas#card")) else {
    toasts.show(
      either(
        "The picture couldn't be saved. Try again, or take a screenshot.",
        "Resim kaydedilemedi. Tekrar deneyin ya da ekran görüntüsü alın.",
      ),
      kind: :error,
    )
    return
  }

  Files.download(Files.from_bytes("haircut-{@code_text}.png", "image/png", png))
}

// A blob is encoded in the background, which can take seconds on a busy page. This is done at once.
fn png_of(canvas: HTMLCanvasElement) -> List<u8>? {
  if is_blank(canvas) { return none }
  address = try canvas.to_data_url("image/png").as_text()
  codec.from_base64(try address.strip_prefix("data:image/png;base64,"))
}

// A crash of the graphics driver wipes the canvas for a few seconds. A painted card is opaque.
fn is_blank(canvas: HTMLCanvasElement) -> Bool {
  pen = canvas.get_context("2d") else return true
  pen.get_image_data(0, 0, 1, 1).data.list()[3] == 0
}
