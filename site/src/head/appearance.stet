// What the customer looks like. It changes the picture, and is no part of the cut.
import json { Json }

pub table SkinTone | hex: Int {
  fair             | 0xf0c8ae
  olive            | 0xdcae8a
  tan              | 0xc08a5f
  brown            | 0x94603f
  deep             | 0x66412c
}

pub table HairColor | hex: Int {
  black             | 0x1f1b1a
  dark_brown        | 0x3d2a20
  chestnut          | 0x6e4529
  ginger            | 0xa5562a
  blond             | 0xb8975c
  grey              | 0x9d9a96
}

// `coil` is how far a hair veers from its path, and `pitch` is the length of one turn.
pub table Texture | coil: F64 | pitch: F64 {
  straight        | 0.0       | 90.0
  wavy            | 0.5       | 52.0
  curly           | 1.5       | 24.0
}

pub data Appearance {
  skin: SkinTone = :olive,
  hair: HairColor = :dark_brown,
  texture: Texture = :straight,
}

pub SkinTone is Json
pub HairColor is Json
pub Texture is Json
pub Appearance is Json
