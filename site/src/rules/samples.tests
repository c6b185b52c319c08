// Helpers that the tests of the rules share.
import time { Date }
import ./cut { Cut, Request }
import ./length { Lengths, notch_at }

pub fn millimetres(top: F64, sides: F64, beard: F64) -> Lengths {
  Lengths { top: notch_at(top), sides: notch_at(sides), beard: notch_at(beard) }
}

// Asks for all of a cut, with its beard's length.
pub fn chosen(cut: Cut) -> Request { Request { cut, has_chosen_beard: true } }

pub fn day(text: Str) -> Date { Date.parse(text) else panic("a test's date is a real one") }
