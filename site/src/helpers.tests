// What the page tests share.
import ./state/easel { Graphics }

// A test's browser draws WebGL in software, which is slow. So only picture.tests has a head.
pub data NoGraphics {}

pub NoGraphics is Graphics {
  fn has_webgl(self) -> Bool { false }
}
