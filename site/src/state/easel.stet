// Paints the head on any canvas. The page has just one studio, which opens when it's first needed.
import browser
import ../head/mannequin { Mannequin }
import ../head/portrait { Sitting, portrait }
import ../head/studio { Frame, Model, Studio }

// This is a port so that a test can be a browser without WebGL, which also makes it much quicker.
pub port Graphics {
  has_webgl() -> Bool
}

pub data BrowserGraphics {}

pub BrowserGraphics is Graphics {
  fn has_webgl(self) -> Bool {
    window.supports("OffscreenCanvas") and window.supports("WebGL2RenderingContext")
  }
}

pub table Detail | thinning: Int {
  fine           | 1
  rough          | 4
}

// A model, and the sitting that it was last loaded with.
data Stand { model: Model, sitting: Sitting? = none }

// There's a stand for each Detail, so that painting a thumbnail doesn't unload the mirror's head.
data Easel { studio: Studio, stands: List<Stand> }

var easel: Easel? = none
var dummy: Frozen<Mannequin>? = none

pub var has_webgl = Graphics.has_webgl()

// A browser may also have WebGL and then refuse it, which shows when the studio is opened.
pub var is_unavailable = not @has_webgl

// This goes up whenever a picture may have been spoiled. Whatever paints one reads it first, and
// paints again when it changes.
pub var mishaps = 0

// A canvas is blank when it comes back from a crash of the graphics driver.
task notice_wiped_canvases {
  window.on_contextrestored(_ => @mishaps += 1, capture: true)
  await until false
}

// A browser that refuses WebGL, as one may after a crash, will often give it after a while.
task ask_for_webgl_again {
  run while @is_unavailable and @has_webgl

  loop {
    await sleep(2s)
    open()
  }
}

// Growing every hair takes too long to keep up with a slider, so the mirror is rough until it
// rests.
pub live mirror_detail: Detail = if hurry.running { :rough } else { :fine }

pub action hurry() {
  restart if running

  await sleep(300ms)
}

pub fn paint(
  sitting: Sitting,
  detail: Detail,
  angle: F64,
  pen: CanvasRenderingContext2D,
  frame: Frame,
) {
  if @is_unavailable { return }
  if @easel?.studio.is_lost() else true { open() }
  if edit @easel is some(ready) and @dummy is some(body) {
    edit stand = ready.stands[Int(detail)]
    if stand.sitting != sitting {
      ready.studio.load(edit stand.model, portrait(body, sitting, thinning: detail.thinning))
      stand.sitting = sitting
    }

    ready.studio.draw(stand.model, angle, pen, frame)
  }

  // If WebGL was lost on the way, nothing has been drawn.
  if @easel?.studio.is_lost() else false { close() }
}

fn open() {
  room = Studio.open() else return close()
  @easel = Easel { studio: room, stands: Detail.all.map(_ => Stand { model: room.new_model() }) }
  if @dummy is none { @dummy = Frozen.of(Mannequin()) }
  set_unavailable(false)
}

fn close() {
  @easel = none
  set_unavailable(true)
}

// Every picture is out of date when the head comes or goes.
fn set_unavailable(is_gone: Bool) {
  if is_gone != @is_unavailable { @mishaps += 1 }
  @is_unavailable = is_gone
}
