import browser
import ./head/figure { Figure, color }
import ./head/geometry { Point }
import ./head/mesh
import ./head/studio { Frame, Studio }

fn paint(canvas: HTMLCanvasElement) {
  pen = canvas.get_context("2d") else return
  room = Studio.open() else return
  head = mesh.head_mesh()
  var bust = Figure { corners: head.corners }
  for vertex in head.vertices {
    bust.add_vertex(vertex.at, vertex.normal, color(0xd9a585) * vertex.light, Point.zero())
  }

  var model = room.new_model()
  room.load(edit model, bust)
  for i, turn in [0.0, 35.0, 90.0, 150.0] {
    room.draw(model, turn, pen, Frame { x: i % 2 * 600, y: i / 2 * 600, size: 600 })
  }
}

view Page() {
  <canvas
    width="1200"
    height="1200"
    role="img"
    aria-label="A head"
    on.mount={paint(element)}
  ></canvas>
}
