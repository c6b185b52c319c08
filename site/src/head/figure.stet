// A figure is triangles that are ready for the graphics card.
import ./geometry { Point, point }

// Red, green and blue, as amounts of light from 0 to 1.
pub type Color = Point

pub fn color(hex: Int) -> Color {
  point(F64(hex >> 16), F64((hex >> 8) & 255), F64(hex & 255)).map(part => (part / 255.0).pow(2.2))
}

// A vertex has a position, a normal, a colour and a grain, of three numbers each.
pub const vectors_per_vertex = 4

pub data Figure { numbers: List<F32> = [], corners: List<u32> = [] }

pub fn Figure.vertex_count(self) -> u32 { u32(@numbers.size / (3 * vectors_per_vertex)) }

// A hair is a ribbon that's turned to face the viewer. Its grain points along it on one edge and
// back on the other, and is half as long as the ribbon is wide. Skin and cloth have no grain.
pub fn Figure.add_vertex(edit self, at: Point, normal: Point, shade: Color, grain: Point) {
  @add_vector(at)
  @add_vector(normal)
  @add_vector(shade)
  @add_vector(grain)
}

fn Figure.add_vector(edit self, v: Point) {
  @numbers.push(F32(v.x))
  @numbers.push(F32(v.y))
  @numbers.push(F32(v.z))
}

// Joins the edge from `a` to the vertex after it with the edge from `b` to the vertex after that.
pub fn Figure.add_quad(edit self, a: u32, b: u32) {
  for corner in [a, a + 1, b, b, a + 1, b + 1] { @corners.push(corner) }
}
