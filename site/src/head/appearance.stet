// What the customer looks like. It changes the picture, and is no part of the cut.
import json { Json }
import ../rules/length { Length }

pub table SkinTone | hex: Int {
  fair             | 0xefc1a2
  olive            | 0xdcae8a
  tan              | 0xc08a5f
  brown            | 0x94603f
  deep             | 0x70482f
}

pub table HairColor | hex: Int {
  black             | 0x242020
  dark_brown        | 0x3d2a20
  chestnut          | 0x654129
  ginger            | 0x9c542c
  blond             | 0xa88a5e
  grey              | 0x9d9a96
}

// `coil` is how far a hair veers from its path, and `pitch` is the length of one turn.
pub table Texture | coil: F64 | pitch: F64 {
  straight        | 0.0       | 90.0
  wavy            | 0.5       | 52.0
  curly           | 1.5       | 24.0
}

pub data Appearance {
  skin: SkinTone = :olive,
  hair: HairColor = :dark_brown,
  texture: Texture = :straight,
}

pub SkinTone is Json
pub HairColor is Json
pub Texture is Json
pub Appearance is Json

// How dark a swatch of hair looks, from 0 for bare skin to nearly 1.
pub fn darkness(length: Length) -> F64 { F64(length) / F64(length + 30) }
