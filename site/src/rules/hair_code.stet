// The card's second code, which holds its date and what its cut leaves, in eleven characters, or
// thirteen if an estimate is between two notches. Each size is two more than the last, from the
// cut's code up, so one slip can't turn one kind into another.
//
// Cards are kept for years, so the order of the digits and the way that each is worked out must
// never change.
import time { Date, DayNumber }
import ./code {
  CodeProblem, Digit, alphabet, base, digit_of, is_symbol, read_digits, symbol_reads_back,
  symbols_in,
}
import ./cut { Fade }
import ./last_fade { LastFade }
import ./length { Notch, is_on_scale }
import ./estimate { HairRecord, Halves, Scalp, estimate_of, notch_and_halves }

const short_size = 11
const long_size = 13

// A short code's third digit is a fade's height, which is less than this. A long code adds this to
// its third, fourth and fifth, so it can't pass for a short one whichever two characters it loses.
const long_mark = 5

// Days are counted from the first of the year 0, so that any date has a code.
const first_day = -719_528

// Writes a code such as "F752-2TVG-4US".
pub fn hair_code_for(record: HairRecord) -> Text {
  claim result.size
    == if is_on_scale(record.left.top) and is_on_scale(record.left.sides) { 13 } else { 15 }
  claim spells(result, digits_of(record))

  digits = digits_of(record)
  var code = ""
  for i, digit in digits {
    invariant code.size == i + min(max(0, i - 1) / 4, 2)

    if i == 4 or i == 8 { code.push('-') }
    code.push(alphabet[digit])
  }

  code
}

pub fn read_hair_code(typed: Str) -> HairRecord {
  size = if symbols_in(typed).size == long_size { long_size } else { short_size }
  record_in(read_digits(typed, size)) else fail CodeProblem.mistyped
}

fn digits_of(record: HairRecord) -> List<Digit> {
  (left, days) = (record.left, record.date.day_number() - first_day)
  (top, top_halves) = notch_and_halves(left.top)
  (sides, sides_halves) = notch_and_halves(left.sides)
  height = Int(left.fade?.height else :off)
  middle: List<Digit> = if top_halves == 0 and sides_halves == 0 {
    [height]
  } else {
    [long_mark + height, long_mark + top_halves, long_mark + sides_halves]
  }

  var digits: List<Digit> = [top, sides]
  digits.extend(middle)
  digits.extend([
    left.fade?.edge else 0,
    days / (base * base * base * base),
    days / (base * base * base) % base,
    days / (base * base) % base,
    days / base % base,
    days % base,
  ])

  (plain, weighted) = check_digits(digits)
  digits + [plain, weighted]
}

fn record_in(digits: [Digit]) -> HairRecord? {
  require digits.size == short_size or digits.size == long_size

  end = digits.size - 2
  if (digits[end], digits[end + 1]) != check_digits(digits[..end]) { return none }
  (top, sides) = (try Notch.of(digits[0]), try Notch.of(digits[1]))
  (height, top_halves, sides_halves) = try read_middle(digits[2..end - 6])
  edge = try Notch.of(digits[end - 6])
  is_possible = if height == :off { edge == 0 } else { edge < sides }
  if not is_possible { return none }
  fade = if height == :off { none } else { some(LastFade { height, edge }) }
  d = digits[end - 5..end]
  days = (((d[0] * base + d[1]) * base + d[2]) * base + d[3]) * base + d[4]
  date = Date.from_day_number(try DayNumber.of(days + first_day))
  left = Scalp {
    top: try estimate_of(top, top_halves),
    sides: try estimate_of(sides, sides_halves),
    fade,
  }

  HairRecord { date, left }
}

// Reads the one digit or the three that come between the sides and the edge.
fn read_middle(digits: [Digit]) -> (Fade, Halves, Halves)? {
  [height, top, sides] = digits else return (try Fade.all.get(digits[0]), 0, 0)
  if top == long_mark and sides == long_mark { return none }
  (
    try Fade.all.get(height - long_mark),
    try Halves.of(top - long_mark),
    try Halves.of(sides - long_mark),
  )
}

// The base is prime, so no change to one or two characters, such as a swap, leaves both of these
// right.
fn check_digits(digits: [Digit]) -> (Digit, Digit) {
  var plain: Digit = 0, weighted: Digit = 0
  for i, digit in digits {
    plain = (plain + digit) % base
    weighted = (weighted + (i + 1) * digit) % base
  }

  (plain, weighted)
}

proof fn digits_restore_record(record: HairRecord) { claim record_in(digits_of(record)) == record }

// Whether a code has a symbol for each of these digits, and a hyphen after the fourth and the
// eighth.
spec fn spells(code: Str, digits: [Digit]) -> Bool {
  code.size == digits.size + 2
    and code[4] == '-'
    and code[9] == '-'
    and every i, digit in digits { code[i + min(i / 4, 2)] == alphabet[digit] }
}

proof fn spelling_reads_back(code: Str, digits: [Digit]) {
  require digits.size == short_size or digits.size == long_size
  require spells(code, digits)
  claim symbols_in(code).size == digits.size
  claim read_digits(code, digits.size) returns found and found == digits

  prove every digit in digits {
    is_symbol(alphabet[digit]) and digit_of(alphabet[digit]) == digit
  } by {
    // It's the alphabet of the cut's code.
    symbol_reads_back(digit)
  }

  // Reading drops the two hyphens, and nothing from the groups between them.
  spec symbols = digits.map(digit => alphabet[digit])
  spec groups = (symbols[..4], symbols[4..8], symbols[8..])
  prove code.bytes == groups.0 + ['-'] + groups.1 + ['-'] + groups.2
  prove groups.0.filter(is_symbol) == groups.0
  prove groups.1.filter(is_symbol) == groups.1
  prove groups.2.filter(is_symbol) == groups.2
  prove code.bytes.filter(is_symbol) == groups.0 + groups.1 + groups.2
  prove code.bytes.all(byte => byte < 128)
}

pub proof fn hair_code_restores_record(record: HairRecord) {
  claim read_hair_code(hair_code_for(record)) returns restored and restored == record

  digits_restore_record(record)
  spelling_reads_back(hair_code_for(record), digits_of(record))
}
