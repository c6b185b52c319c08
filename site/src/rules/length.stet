// Lengths of hair, and the scale that they're chosen from.
import json { Json }

// A length in tenths of a millimetre. Whole numbers keep every comparison exact.
pub type Length = Int where 0 <= it <= 3000

// The scale follows the clipper guards up to 25 mm, and is coarser where scissors take over.
const scale: [Length; 30] = [
  0, 5, 15, 30, 45, 60, 100, 130, 160, 190, 220, 250, 300, 350, 400, 450, 500, 550, 600, 650, 700,
  750, 800, 900, 1000, 1100, 1200, 1300, 1400, 1500,
]

pub const last_notch = 29

// A place on the scale, which is also a place on a slider.
pub type Notch = Int where 0 <= it <= last_notch

pub fn length_of(notch: Notch) -> Length {
  claim result <= 1500 and result % 5 == 0

  scale[notch]
}

// The longest notch that isn't longer than this many millimetres.
pub fn notch_at(millimetres: F64) -> Notch {
  var found: Notch = 0
  for notch in 0..=last_notch {
    if F64(length_of(notch)) <= millimetres * 10.0 { found = notch }
  }

  found
}

// The same, for a length in tenths of a millimetre.
pub fn notch_within(length: Int) -> Notch {
  require length >= 0
  claim every notch: Notch { (notch <= result) == (length_of(notch) <= length) }

  Notch(scale.count(step => step <= length) - 1)
}

pub spec fn is_on_scale(length: Length) -> Bool {
  any notch: Notch { length_of(notch) == length }
}

// The sides take in the back of the head.
pub type Area = top | sides | beard

// A length for each area. It describes both the hair that's there and the hair that's wanted.
pub data Lengths { top: Notch, sides: Notch, beard: Notch }
pub Lengths is Json

pub fn Lengths.notch(self, area: Area) -> Notch {
  match area {
    :top => @top
    :sides => @sides
    :beard => @beard
  }
}

pub fn Lengths.at(self, area: Area) -> Length { length_of(@notch(area)) }

pub fn Lengths.set(edit self, area: Area, notch: Notch) {
  claim every other: Area {
    @notch(other) == if other == area { notch } else { (old self).notch(other) }
  }

  match area {
    :top => @top = notch
    :sides => @sides = notch
    :beard => @beard = notch
  }
}
