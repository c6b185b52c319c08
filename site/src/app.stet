import browser
import ./head/appearance { Appearance }
import ./head/mannequin { Mannequin }
import ./head/portrait { Sitting, portrait }
import ./head/studio { Frame, Studio }
import ./rules/cut { Cut }
import ./rules/kit { Kit }
import ./rules/length { Lengths }
import ./rules/plan { Plan }

fn paint(canvas: HTMLCanvasElement) {
  pen = canvas.get_context("2d") else return
  room = Studio.open() else return
  lengths = Lengths { top: 14, sides: 5, beard: 3 }
  sample = Plan(Cut { lengths, fade: :mid }, lengths, Kit {})
  sitting = Sitting { plan: sample, when: :after_cut(0), appearance: Appearance {} }
  var model = room.new_model()
  room.load(edit model, portrait(Mannequin(), sitting))
  room.draw(model, 30.0, pen, Frame { size: 600 })
}

view Page() {
  <canvas
    width="600"
    height="600"
    role="img"
    aria-label="A head"
    on.mount={paint(element)}
  ></canvas>
}
