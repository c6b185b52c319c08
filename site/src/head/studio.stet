// Draws figures with WebGL, out of sight, and copies the picture to wherever it's wanted.
import browser
import ./figure { Figure, vectors_per_vertex }

const vertex_shader: Str = embed "figure.vert"
const fragment_shader: Str = embed "figure.frag"

pub type Studio { canvas: OffscreenCanvas, gl: WebGL2RenderingContext, program: WebGLProgram }

// A figure that the graphics card holds, so that turning it costs next to nothing.
pub type Model { vertices: WebGLBuffer, corners: WebGLBuffer, corner_count: Int = 0 }

// Where a picture goes, in a canvas's pixels. Pictures are square.
pub data Frame { x: Int = 0, y: Int = 0, size: Int }

// Returns none if the browser won't give us WebGL 2.
pub fn Studio.open() -> Studio? {
  canvas = OffscreenCanvas(1, 1)
  gl = try canvas.get_context("webgl2")
  if gl.is_context_lost() { return none }
  program = gl.create_program()
  for (kind, source) in [(gl.vertex_shader, vertex_shader), (gl.fragment_shader, fragment_shader)] {
    shader = try gl.create_shader(kind)
    gl.shader_source(shader, source)
    gl.compile_shader(shader)
    gl.attach_shader(program, shader)
  }

  gl.link_program(program)
  gl.use_program(program)
  gl.enable(gl.depth_test)
  Studio { canvas, gl, program }
}

// A browser can take the graphics card away, as a phone does from a tab that's in the background.
pub fn Studio.is_lost(self) -> Bool { @gl.is_context_lost() }

pub fn Studio.new_model(self) -> Model {
  Model { vertices: @gl.create_buffer(), corners: @gl.create_buffer() }
}

pub fn Studio.load(self, edit model: Model, figure: Figure) {
  @bind(model)
  @gl.buffer_data(@gl.array_buffer, Float32Array(figure.numbers), @gl.dynamic_draw)
  @gl.buffer_data(@gl.element_array_buffer, Uint32Array(figure.corners), @gl.dynamic_draw)
  model.corner_count = figure.corners.size
}

fn Studio.bind(self, model: Model) {
  @gl.bind_buffer(@gl.array_buffer, model.vertices)
  @gl.bind_buffer(@gl.element_array_buffer, model.corners)
  for slot in 0..vectors_per_vertex {
    @gl.enable_vertex_attrib_array(slot)
    @gl.vertex_attrib_pointer(slot, 3, @gl.float, false, 12 * vectors_per_vertex, 12 * slot)
  }
}

// `turn` is in degrees. At 0 the face looks out of the picture, and at 90 it looks to the right.
pub fn Studio.draw(self, model: Model, turn: F64, pen: CanvasRenderingContext2D, frame: Frame) {
  if @canvas.width != frame.size {
    @canvas.width = frame.size
    @canvas.height = frame.size
  }

  @bind(model)
  @gl.viewport(0, 0, frame.size, frame.size)
  @gl.uniform1f(@gl.get_uniform_location(@program, "turn"), turn.to_radians())
  @gl.clear(@gl.color_buffer_bit | @gl.depth_buffer_bit)
  @gl.draw_elements(@gl.triangles, model.corner_count, @gl.unsigned_int, 0)
  pen.draw_image(@canvas, frame.x, frame.y)
}
