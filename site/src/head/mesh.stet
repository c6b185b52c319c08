// Turns the sculpture into triangles, by the method of surface nets: each cell of a grid that the
// skin passes through gets a vertex, and each edge of the grid that crosses the skin gets a quad.
import ./geometry { Point, bearing, point }
import ./sculpture

// `light` is how much of the room's light reaches the vertex, from 0.3 in a crease to 1.
pub data Vertex { at: Point, normal: Point, light: F64 }

// Each three corners are the places in `vertices` of one triangle.
pub data Mesh { vertices: List<Vertex>, corners: List<u32> }

const cell_size = 2.5
const columns = 78
const rows = 116
const layers = 92

// Samples are numbered along x, then y, then z, so these lead to the next along each axis.
const strides = [1, columns, columns * rows]

pub fn head_mesh() -> Mesh {
  inside = sample_grid()
  var mesh = Mesh { vertices: [], corners: [] }
  var vertex_of_cell = Map<Int, u32>()
  for sample in strides[2] + strides[1] + 1..inside.size - strides[2] {
    for axis in 0..3 {
      if inside[sample] == inside[sample + strides[axis]] or is_in_floor(sample) { continue }
      (across, along) = (strides[(axis + 1) % 3], strides[(axis + 2) % 3])
      cells = [sample, sample - across, sample - across - along, sample - along]
      for corner in [0, 1, 2, 0, 2, 3] { add_corner(edit mesh, edit vertex_of_cell, cells[corner]) }
    }
  }

  mesh
}

// The neck runs out through the bottom of the grid, where the cape hides its open end.
fn is_in_floor(sample: Int) -> Bool {
  row = sample / columns % rows
  row == 0 or row == rows - 1
}

fn position(sample: Int) -> Point {
  steps = point(F64(sample % columns), F64(sample / columns % rows), F64(sample / strides[2]))
  point(-96.25, -170.0, -110.0) + steps * cell_size
}

fn sample_grid() -> List<Bool> {
  var inside = List.filled(columns * rows * layers, false)
  for row in 0..rows * layers {
    first = row * columns
    var column = 0
    while column < columns / 2 {
      // A sample that's far from the skin answers for its next few neighbours too.
      distance = sculpture.head(position(first + column))
      run = (distance.abs() * 0.7 / cell_size).to_int_clamped(1, columns / 2 - column)
      for done in column..column + run {
        inside[first + done] = distance < 0.0
        inside[first + columns - 1 - done] = distance < 0.0
      }

      column += run
    }
  }

  inside
}

fn add_corner(edit mesh: Mesh, edit vertex_of_cell: Map<Int, u32>, cell: Int) {
  index = vertex_of_cell.get_or_insert(cell, u32(mesh.vertices.size))
  if index == mesh.vertices.size {
    mesh.vertices.push(vertex_near(position(cell) + cell_size / 2.0))
  }

  mesh.corners.push(index)
}

fn vertex_near(center: Point) -> Vertex {
  rough = bearing(center, sculpture.head)
  near = center - rough.normal * rough.distance
  fine = bearing(near, sculpture.head)
  at = near - fine.normal * fine.distance
  Vertex { at, normal: fine.normal, light: openness(at, fine.normal) }
}

// Where the skin is open to the room, a point that's some way out is that far from all of it.
fn openness(at: Point, normal: Point) -> F64 {
  near = sculpture.head(at + normal * 5.0) / 5.0
  far = sculpture.head(at + normal * 18.0) / 18.0
  (0.3 + 0.35 * near + 0.35 * far).clamp(0.3, 1.0)
}
