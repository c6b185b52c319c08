import ./code { code_for, read_code }
import ./cut { Request }
import ./length { notch_at }
import ./samples { day }

fn french_crop_on(date: Str) -> HairRecord {
  fade = LastFade { height: :mid, edge: 0 }
  HairRecord { date: day(date), left: Scalp { top: notch_at(35.0), sides: notch_at(6.0), fade } }
}

// This was worked out by hand. It's day 740,406, so the digits are 13 5 3 0, 0 24 26 14 2. Their
// sums are 87 and 488, which leave 25 and 23.
test "a hair code that's on a card today will always mean the same hair" {
  expect hair_code_for(french_crop_on("2027-03-01")) == "F752-2TVG-4US"
  expect read_hair_code("F752-2TVG-4US") == french_crop_on("2027-03-01")
}

test "the first and the last date have a hair code" {
  record = french_crop_on(each("0000-01-01", "9999-12-31"))
  expect read_hair_code(hair_code_for(record)) == record
}

test "a hair code is read as leniently as a cut's" (record: HairRecord) {
  for gap in ["", " ", "–", "—", "\u{a0}", "\u{2007}", "\u{202f}"] {
    expect read_hair_code(" {hair_code_for(record).lower_ascii().replace("-", gap)}\n") == record
  }
}

test "one wrong or missing character is always noticed" (record: HairRecord) {
  symbols = hair_code_for(record).replace("-", "").into_bytes()
  for i in 0..code_size {
    expect read_hair_code(concat([symbols[..i], symbols[i + 1..]]).utf8_lossy()) fails :wrong_size
    for symbol in "{alphabet}0O1IL".bytes {
      if symbol == symbols[i] { continue }
      var typed = copy symbols
      typed[i] = symbol
      expect read_hair_code(typed.utf8_lossy()) fails :mistyped
    }
  }
}

test "two characters that have changed places are always noticed" (record: HairRecord) {
  symbols = hair_code_for(record).replace("-", "").into_bytes()
  for i in 0..code_size {
    for j in 0..i {
      if symbols[i] == symbols[j] { continue }
      var typed = copy symbols
      typed.swap(i, j)
      expect read_hair_code(typed.utf8_lossy()) fails :mistyped
    }
  }
}

test "neither code is taken for the other" (record: HairRecord, request: Request) {
  expect read_code(hair_code_for(record)) fails :wrong_size
  expect read_hair_code(code_for(request)) fails :wrong_size
}

test "digits with the right checks are read only if some card could have them" (
  drawn: [Digit; code_size],
) {
  var digits = drawn
  (digits[9], digits[10]) = check_digits(digits)
  if record_in(digits) is some(record) { expect digits_of(record) == digits }
}
