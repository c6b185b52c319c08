// Helpers that the tests of the rules share.
import time { Date }
import ./length { Lengths, notch_at }

pub fn millimetres(top: F64, sides: F64, beard: F64) -> Lengths {
  Lengths { top: notch_at(top), sides: notch_at(sides), beard: notch_at(beard) }
}

pub fn day(text: Str) -> Date { Date.parse(text) else panic("a test's date is a real one") }
