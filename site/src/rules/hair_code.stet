// The card's second code, which holds its date and what its cut leaves. A short one has eleven
// digits, and a long one has two more, for estimates that are between two notches:
//
//   short: top, sides, height,                           edge, date, checks
//   long:  top, sides, height, top_halves, sides_halves, edge, date, checks
//
// Each size is two more than the last, from the cut's code up, so one slip can't turn one kind into
// another. Cards are kept for years, so the order of the digits and the way that each is worked out
// must never change.
import time { Date, DayNumber }
import ./cut { Fade }
import ./estimate { Estimate, HairRecord, Halves, Scalp, estimate_of, notch_and_halves }
import ./last_fade { LastFade }
import ./length { Notch, is_on_scale, notch_within }
import ./spelling {
  CodeProblem, Digit, alphabet, base, digit_of, is_symbol, read_digits, symbols_in,
}

// These count digits, and not the hyphens between them.
const short_size = 11
const long_size = 13
const date_size = 5
const checks_size = 2

// A short code's third digit is a fade's height, which is less than this. A long code adds this to
// its third, fourth and fifth, so it can't pass for a short one whichever two characters it loses.
const long_mark = 5

// Days are counted from the first of the year 0, so that any date has a code.
const first_day = -719_528

pub fn has_long_code(scalp: Scalp) -> Bool {
  claim result == not (is_on_scale(scalp.top) and is_on_scale(scalp.sides))

  notch_and_halves(scalp.top).1 > 0 or notch_and_halves(scalp.sides).1 > 0
}

// Writes a code such as "F752-2TVG-4US" or "R7BF-D32T-VG45J".
pub fn hair_code_for(record: HairRecord) -> Text {
  spec hyphens = 2
  claim result.size - hyphens == if has_long_code(record.left) { 13 } else { 11 }

  spelled(digits_of(record))
}

fn spelled(digits: [Digit]) -> Text {
  require digits.size == short_size or digits.size == long_size
  claim spells(result, digits)

  var code = ""
  for i, digit in digits {
    if i == 4 or i == 8 { code.push('-') }
    code.push(alphabet[digit])
  }

  code
}

pub fn read_hair_code(typed: Str) -> HairRecord {
  size = if symbols_in(typed).size == long_size { long_size } else { short_size }
  record_in(read_digits(typed, size)) else fail CodeProblem.mistyped
}

fn digits_of(record: HairRecord) -> List<Digit> {
  digits = scalp_digits(record.left) + date_digits(record.date)
  (plain, weighted) = check_digits(digits)
  digits + [plain, weighted]
}

fn record_in(digits: [Digit]) -> HairRecord? {
  require digits.size == short_size or digits.size == long_size

  checks_at = digits.size - checks_size
  date_at = checks_at - date_size
  if (digits[checks_at], digits[checks_at + 1]) != check_digits(digits[..checks_at]) { return none }
  HairRecord {
    date: try date_in(digits[date_at..checks_at]),
    left: try scalp_in(digits[..date_at]),
  }
}

fn scalp_digits(scalp: Scalp) -> List<Digit> {
  (top, top_halves) = notch_and_halves(scalp.top)
  (sides, sides_halves) = notch_and_halves(scalp.sides)
  (height, edge) = (Int(scalp.fade?.height else :off), scalp.fade?.edge else 0)
  if not has_long_code(scalp) { return [top, sides, height, edge] }
  [top, sides, long_mark + height, long_mark + top_halves, long_mark + sides_halves, edge]
}

fn scalp_in(digits: [Digit]) -> Scalp? {
  match digits {
    [top, sides, height, edge] =>
      scalp_with(try estimate_in(top, 0), try estimate_in(sides, 0), height, edge)
    [top, sides, height, top_halves, sides_halves, edge] => {
      scalp = try scalp_with(
        try estimate_in(top, top_halves - long_mark),
        try estimate_in(sides, sides_halves - long_mark),
        height - long_mark,
        edge,
      )

      // No card has a long code where a short one would do.
      if has_long_code(scalp) { scalp } else { none }
    }
    else => none
  }
}

fn estimate_in(notch: Int, halves: Int) -> Estimate? {
  estimate_of(try Notch.of(notch), try Halves.of(halves))
}

// With no fade, the edge's digit is 0.
fn scalp_with(top: Estimate, sides: Estimate, height_digit: Int, edge: Digit) -> Scalp? {
  height = try Fade.all.get(height_digit)
  is_possible = if height == :off { edge == 0 } else { edge < notch_within(sides) }
  if not is_possible { return none }
  Scalp { top, sides, fade: if height == :off { none } else { LastFade { height, edge } } }
}

fn date_digits(date: Date) -> List<Digit> {
  days = date.day_number() - first_day
  [
    days / (base * base * base * base),
    days / (base * base * base) % base,
    days / (base * base) % base,
    days / base % base,
    days % base,
  ]
}

fn date_in(d: [Digit]) -> Date? {
  require d.size == date_size

  days = (((d[0] * base + d[1]) * base + d[2]) * base + d[3]) * base + d[4]
  Date.from_day_number(try DayNumber.of(days + first_day))
}

// The base is prime, so no change to one or two characters, such as a swap, leaves both of these
// right.
fn check_digits(digits: [Digit]) -> (Digit, Digit) {
  var plain: Digit = 0, weighted: Digit = 0
  for i, digit in digits {
    plain = (plain + digit) % base
    weighted = (weighted + (i + 1) * digit) % base
  }

  (plain, weighted)
}

proof fn digits_restore_record(record: HairRecord) { claim record_in(digits_of(record)) == record }

// Whether a code has a symbol for each of these digits, and a hyphen after the fourth and the
// eighth.
spec fn spells(code: Str, digits: [Digit]) -> Bool {
  code.size == digits.size + 2
    and code[4] == '-'
    and code[9] == '-'
    and every i, digit in digits { code[i + min(i / 4, 2)] == alphabet[digit] }
}

proof fn spelling_reads_back(code: Str, digits: [Digit]) {
  require digits.size == short_size or digits.size == long_size
  require spells(code, digits)
  claim symbols_in(code).size == digits.size
  claim read_digits(code, digits.size) returns found and found == digits

  prove every digit in digits {
    is_symbol(alphabet[digit]) and digit_of(alphabet[digit]) == digit
  }

  // Reading drops the two hyphens, and nothing from the groups between them.
  spec symbols = digits.map(digit => alphabet[digit])
  spec groups = (symbols[..4], symbols[4..8], symbols[8..])
  prove code.bytes == groups.0 + ['-'] + groups.1 + ['-'] + groups.2
  prove groups.0.filter(is_symbol) == groups.0
  prove groups.1.filter(is_symbol) == groups.1
  prove groups.2.filter(is_symbol) == groups.2
  prove code.bytes.filter(is_symbol) == groups.0 + groups.1 + groups.2
  prove code.bytes.all(byte => byte < 128)
}

pub proof fn hair_code_restores_record(record: HairRecord) {
  claim read_hair_code(hair_code_for(record)) returns restored and restored == record

  digits_restore_record(record)
  spelling_reads_back(hair_code_for(record), digits_of(record))
}
