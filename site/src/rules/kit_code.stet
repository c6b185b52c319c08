// The six digits in a shop link, which say which guards the barber has.
//
// A link may be printed and hung in the shop, so these numbers and the order of the blades must
// never change.
import ./kit { Blade, Kit }

// This is above every blade's bit, so that each code has as many digits and a short one is noticed.
const top_bit = 4096

// A code is a multiple of this prime. A wrong digit always spoils that, and so do two that have
// changed places.
const check_factor = 97

pub fn code_for_kit(kit: Kit) -> Text { "{(top_bit + Int(missing_bits(kit))) * check_factor}" }

// It's none for any text that isn't just what some kit's code would be.
pub fn read_kit_code(text: Str) -> Kit? {
  claim if result is some(kit) { code_for_kit(kit) == text }

  kit = kit_without(try u16.of((try text.to_int()) / check_factor - top_bit))
  if code_for_kit(kit) == text { kit } else { none }
}

fn missing_bits(kit: Kit) -> u16 {
  claim result < top_bit and every blade: Blade { (result & bit_of(blade) == 0) == kit.owns(blade) }

  var bits: u16 = 0
  for at, blade in Blade.all {
    invariant every other: Blade {
      (bits & bit_of(other) == 0) == (Int(other) >= at or kit.owns(other))
    }

    if not kit.owns(blade) { bits |= bit_of(blade) }
  }

  bits
}

fn kit_without(bits: u16) -> Kit {
  claim every blade: Blade { result.missing.has(blade) == (bits & bit_of(blade) != 0) }

  Kit { missing: Blade.all.filter(blade => bits & bit_of(blade) != 0) }
}

fn bit_of(blade: Blade) -> u16 { u16(1) << Int(blade) }

// The phone gets no guard that the barber lacks, and lacks none that he has.
pub proof fn code_restores_kit(kit: Kit) {
  claim read_kit_code(code_for_kit(kit)) is some(restored)
    and every blade: Blade { restored.owns(blade) == kit.owns(blade) }

  prove missing_bits(kit_without(missing_bits(kit))) == missing_bits(kit)
}
