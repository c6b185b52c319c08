import ./cut { Request }
import ./cut_code { code_for, read_code }
import ./length { notch_at }
import ./samples { DrawnRecord, day }

fn french_crop_on(date: Str) -> HairRecord {
  fade = LastFade { height: :mid, edge: 0 }
  HairRecord { date: day(date), left: Scalp { top: 350, sides: 60, fade } }
}

// This was worked out by hand. It's day 740,406, so the digits are 13 5 3 0, 0 24 26 14 2. Their
// sums are 87 and 488, which leave 25 and 23.
test "a hair code that's on a card today will always mean the same hair" {
  expect hair_code_for(french_crop_on("2027-03-01")) == "F752-2TVG-4US"
  expect read_hair_code("F752-2TVG-4US") == french_crop_on("2027-03-01")
}

// This too. It keeps 84 and 9 mm, so the digits are 22 5, 5+4 5+8 5+6, 1, 0 24 26 14 2. Their sums
// are 127 and 760, which leave 3 and 16.
test "a long hair code will always mean the same hair too" {
  left = Scalp { top: 840, sides: 90, fade: LastFade { height: :high, edge: notch_at(0.5) } }
  record = HairRecord { date: day("2027-03-01"), left }
  expect hair_code_for(record) == "R7BF-D32T-VG45J"
  expect read_hair_code("R7BF-D32T-VG45J") == record
}

test "the first and the last date have a hair code" {
  record = french_crop_on(each("0000-01-01", "9999-12-31"))
  expect read_hair_code(hair_code_for(record)) == record
}

test "a hair code is read as leniently as a cut's" (drawn: DrawnRecord) {
  record = drawn.record()
  for gap in ["", " ", "–", "—", "\u{a0}", "\u{2007}", "\u{202f}"] {
    expect read_hair_code(" {hair_code_for(record).lower_ascii().replace("-", gap)}\n") == record
  }
}

test "one wrong or missing character is always noticed" (drawn: DrawnRecord) {
  record = drawn.record()
  symbols = hair_code_for(record).replace("-", "").into_bytes()
  for i in 0..symbols.size {
    expect read_hair_code(concat([symbols[..i], symbols[i + 1..]]).utf8_lossy()) fails :wrong_size
    for symbol in "{alphabet}0O1IL".bytes {
      if symbol == symbols[i] { continue }
      var typed = copy symbols
      typed[i] = symbol
      expect read_hair_code(typed.utf8_lossy()) fails :mistyped
    }
  }
}

test "two characters that have changed places are always noticed" (drawn: DrawnRecord) {
  record = drawn.record()
  symbols = hair_code_for(record).replace("-", "").into_bytes()
  for i in 0..symbols.size {
    for j in 0..i {
      if symbols[i] == symbols[j] { continue }
      var typed = copy symbols
      typed.swap(i, j)
      expect read_hair_code(typed.utf8_lossy()) fails :mistyped
    }
  }
}

test "neither code is taken for the other" (drawn: DrawnRecord, request: Request) {
  record = drawn.record()
  expect read_code(hair_code_for(record)) fails :wrong_size
  expect read_hair_code(code_for(request)) fails :wrong_size
}

test "a long code that has lost any two characters isn't taken for a short one" (
  drawn: DrawnRecord,
) {
  record = drawn.record()
  symbols = hair_code_for(record).replace("-", "").into_bytes()
  for i in 0..symbols.size {
    for j in 0..i {
      typed = concat([symbols[..j], symbols[j + 1..i], symbols[i + 1..]]).utf8_lossy()
      expect read_hair_code(typed) fails CodeProblem

      // That doesn't rest on the check digits, which would let one in a thousand through.
      if symbols.size == long_size {
        digits = read_digits(typed, short_size)
        expect digits[2] >= Fade.all.size and scalp_in(digits[..4]) is none
      }
    }
  }
}

test "digits with the right checks are read only if some card could have them" (
  drawn: DrawnRecord,
  changes: List<(u8, Digit)>,
  random: [Digit; 9],
) {
  record = drawn.record()

  // Digits that are drawn at random seldom come near a long code.
  var changed = digits_of(record)
  changed.truncate(changed.size - checks_size)
  for (place, digit) in changes { changed[Int(place) % changed.size] = digit }

  for unchecked in [changed[..], random[..]] {
    (plain, weighted) = check_digits(unchecked)
    digits = unchecked + [plain, weighted]
    if record_in(digits) is some(read) { expect digits_of(read) == digits }
  }
}
