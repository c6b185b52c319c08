// Text on a canvas.
import browser

pub const sans = "'Helvetica Neue', Arial, 'Liberation Sans', sans-serif"
pub const serif = "'Iowan Old Style', 'Palatino Linotype', Georgia, 'Liberation Serif', serif"
pub const mono = "ui-monospace, Menlo, Consolas, 'Liberation Mono', monospace"

pub data Lettering {
  size: F64,
  color: Text,
  weight: Int = 400,
  family: Text = sans,
  is_centered: Bool = false,
}

pub fn Lettering.in_color(self, color: Str) -> Lettering { Lettering { ..self, color } }

// A strip of the canvas, for text to be wrapped to.
pub data Column { left: F64, width: F64 }

// Writes the text from `top` down, in as many lines as it takes, and returns where it ends.
pub fn Lettering.write(
  self,
  pen: CanvasRenderingContext2D,
  text: Str,
  column: Column,
  top: F64,
) -> ignorable F64 {
  pen.font = "{@weight} {@size}px {@family}"
  pen.fill_style = @color
  pen.text_align = if @is_centered { :center } else { :left }
  x = if @is_centered { column.left + column.width / 2.0 } else { column.left }
  var y = top
  for line in wrapped(with_units_tied(text), line => pen.measure_text(line).width <= column.width) {
    pen.fill_text(line, x, y + @size, max_width: column.width)
    y += @size * 1.28
  }

  y
}

// A number that was parted from its "mm" or its guard's "no" could be taken for the other.
fn with_units_tied(text: Str) -> Text { text.replace(" mm", "\u{a0}mm").replace(" no", "\u{a0}no") }

fn wrapped(text: Str, fits: fn(Str) -> Bool) -> List<Text> {
  var lines = List<Text>(), line = ""
  for word in text.split(' ') {
    longer = if line.is_empty() { "{word}" } else { "{line} {word}" }
    if line.is_empty() or fits(longer) {
      line = longer
    } else {
      lines.push(replace(edit line, word))
    }
  }

  lines.push(line)
  lines
}

expect wrapped("bir iki üç dört", line => line.char_count() <= 7) == ["bir iki", "üç dört"]
expect wrapped("sinekkaydı tıraş", line => line.char_count() <= 3) == ["sinekkaydı", "tıraş"]
expect wrapped(with_units_tied("2 no → 6 mm"), _ => false).size == 3
