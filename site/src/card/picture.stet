// Paints the card. Turkish comes first and largest, since it's the barber who has to read it.
// Each part is painted from a given height down, and returns the height at which it ends.
import browser
import ../head/appearance { Appearance, darkness }
import ../head/geometry { mix }
import ../head/portrait { Sitting }
import ../head/studio { Frame }
import ../rules/card { Card }
import ../rules/cut_code { code_for }
import ../rules/hair_code { hair_code_for, has_long_code }
import ../rules/plan { Pass }
import ../state/chair { Pose }
import ../state/easel
import ../words/instructions { Instruction, cautions_for, dates_for, instructions_for }
import ../words/names
import ../words/phrase { Phrase, phrase }
import ./lettering { Column, Lettering, mono, serif }

const card_width = 1080
const margin = 48.0
const full_column = Column { left: margin, width: 984.0 }
const title_column = Column { left: margin, width: 250.0 }
const detail_column = Column { left: 312.0, width: 720.0 }

const wall = "#0c414a"
const brass = "#e2bb6a"
const paper = "#fdfaf3"
const ink = "#201c18"
const faint_ink = "#6a6257"
const coral = "#a8321a"

const greeting_type = Lettering {
  size: 54.0,
  color: paper,
  weight: 700,
  family: serif,
  is_centered: true,
}

const label_type = Lettering { size: 24.0, color: paper, is_centered: true }
const turkish_type = Lettering { size: 36.0, color: ink, weight: 700 }
const english_type = Lettering { size: 29.0, color: faint_ink }

const code_type = Lettering {
  size: 76.0,
  color: paper,
  weight: 700,
  family: mono,
  is_centered: true,
}

pub fn paint_card(canvas: HTMLCanvasElement, card: Card, appearance: Appearance) {
  pen = canvas.get_context("2d") else return
  banner_end = 132.0
  words_top = if easel.is_unavailable { banner_end } else { banner_end + 440.0 }

  // The card's height is found by writing it once, which setting the height then wipes.
  bottom = paint_words(pen, card, words_top)
  canvas.width = card_width
  canvas.height = bottom
  fill_band(pen, paper, 0.0, bottom)
  if not easel.is_unavailable {
    sitting = Sitting { plan: card.plan, when: :after_cut(0), appearance }
    paint_heads(pen, sitting, banner_end, words_top)
  }

  paint_banner(pen, banner_end)
  _ = paint_words(pen, card, words_top)
}

fn fill_band(pen: CanvasRenderingContext2D, color: Str, top: F64, bottom: F64) {
  pen.fill_style = color
  pen.fill_rect(0, top, card_width, bottom - top)
}

fn paint_banner(pen: CanvasRenderingContext2D, bottom: F64) {
  fill_band(pen, wall, 0.0, bottom)
  fill_band(pen, brass, bottom - 6.0, bottom)
  y = greeting_type.write(pen, "Usta, böyle olsun lütfen", full_column, 10.0)
  label_type.in_color(brass).write(pen, "Like this, please", full_column, y)
}

fn paint_heads(pen: CanvasRenderingContext2D, sitting: Sitting, top: F64, bottom: F64) {
  fill_band(pen, "#dfece6", top, bottom)
  views = [(Pose.front, "Ön · Front"), (Pose.side, "Yan · Side"), (Pose.back, "Arka · Back")]
  for i, (pose, _) in views {
    // The pictures overlap, so each is clipped to its own third.
    pen.save()
    pen.begin_path()
    pen.rect(i * 360 + 2, top, 356, bottom - top)
    pen.clip()
    frame = Frame { x: i * 360 - 55, y: top.to_int_clamped(), size: 470 }
    easel.paint(sitting, :fine, pose.angle, pen, frame)
    pen.restore()
  }

  fill_band(pen, wall, bottom - 42.0, bottom)
  for i, (_, name) in views {
    third = Column { left: F64(i) * 360.0, width: 360.0 }
    label_type.write(pen, name, third, bottom - 37.0)
  }
}

fn paint_words(pen: CanvasRenderingContext2D, card: Card, top: F64) -> F64 {
  var y = paint_rows(pen, instructions_for(card.plan), top + 8.0)
  for caution in cautions_for(card.plan) { y = paint_caution(pen, caution, y + 8.0) }
  paint_rule(pen, y + 8.0)
  y = paint_rows(pen, dates_for(card), y + 8.0)
  paint_codes(pen, card, (y + 8.0).round())
}

fn paint_rows(pen: CanvasRenderingContext2D, rows: [Instruction], top: F64) -> F64 {
  var y = top
  for i, row in rows {
    if i > 0 { paint_rule(pen, y) }
    y = paint_instruction(pen, row, y + 14.0) + 12.0
  }

  y
}

fn paint_rule(pen: CanvasRenderingContext2D, y: F64) {
  pen.fill_style = "#e3dac6"
  pen.fill_rect(full_column.left, y.round(), full_column.width, 2)
}

fn paint_instruction(pen: CanvasRenderingContext2D, instruction: Instruction, top: F64) -> F64 {
  title_end = paint_pair(pen, instruction.title, title_column, top, "#14707c")
  var y = paint_pair(pen, instruction.detail, detail_column, top, ink)
  if not instruction.blend.is_empty() { y = paint_blend(pen, instruction.blend, y + 8.0) }
  max(title_end, y)
}

fn paint_pair(
  pen: CanvasRenderingContext2D,
  words: Phrase,
  column: Column,
  top: F64,
  color: Str,
) -> F64 {
  y = turkish_type.in_color(color).write(pen, words.tr, column, top)
  english_type.write(pen, words.en, column, y)
}

// A strip of swatches, each as dark as hair of its length.
fn paint_blend(pen: CanvasRenderingContext2D, passes: [Pass], top: F64) -> F64 {
  width = detail_column.width / F64(passes.size)
  for i, pass in passes {
    cell = Column { left: detail_column.left + F64(i) * width, width: width - 3.0 }
    depth = darkness(pass.length)
    pen.fill_style =
      "rgb({mix(236.0, 61.0, depth)} {mix(201.0, 42.0, depth)} {mix(171.0, 32.0, depth)})"
    pen.fill_rect(cell.left, top, cell.width, 38)
    label = names.millimetres(pass.length).tr
    label_type.in_color(if depth < 0.55 { ink } else { paper }).write(pen, label, cell, top + 3.0)
  }

  top + 42.0
}

fn paint_caution(pen: CanvasRenderingContext2D, caution: Phrase, top: F64) -> F64 {
  column = Column { left: margin + 24.0, width: full_column.width - 24.0 }
  bottom = paint_pair(pen, caution, column, top, coral)
  pen.fill_style = coral
  pen.fill_rect(margin, top + 4.0, 6, bottom - top - 4.0)
  bottom + 6.0
}

fn paint_codes(pen: CanvasRenderingContext2D, card: Card, top: F64) -> F64 {
  bottom = top + 260.0
  fill_band(pen, wall, top, bottom)
  for_next_time = phrase("Your code for next time", "Gelecek sefer için kod")
  paint_code(pen, for_next_time, code_for(card.plan.request()), code_type, top)
  hair_code = hair_code_for(card.hair_record())
  hair_type = Lettering { ..code_type, size: if has_long_code(card.left) { 58.0 } else { 64.0 } }
  paint_code(pen, phrase("Hair code", "Saç kodu"), hair_code, hair_type, top + 110.0)
  bottom
}

fn paint_code(
  pen: CanvasRenderingContext2D,
  title: Phrase,
  code: Str,
  lettering: Lettering,
  top: F64,
) {
  column = Column { left: margin, width: 440.0 }
  y = turkish_type.in_color(paper).write(pen, title.tr, column, top + 30.0)
  english_type.in_color(brass).write(pen, title.en, column, y)
  lettering.write(pen, code, Column { left: 500.0, width: 532.0 }, top + 100.0 - lettering.size)
}
