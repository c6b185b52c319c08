// The card's second code, which holds its date and what its cut leaves, in eleven characters.
// That's two more than a cut's code has, so one slip can't turn either kind into the other.
//
// Cards are kept for years, so the order of the digits and the way that each is worked out must
// never change.
import time { Date, DayNumber }
import ./code {
  CodeProblem, Digit, alphabet, base, digit_of, is_symbol, read_digits, symbol_reads_back,
}
import ./cut { Fade }
import ./last_fade { LastFade }
import ./length { Notch }
import ./regrowth { HairRecord, Scalp }

const code_size = 11

// Days are counted from the first of the year 0, so that any date has a code.
const first_day = -719_528

// Writes a code such as "F752-2TVG-4US".
pub fn hair_code_for(record: HairRecord) -> Text {
  claim result.size == 13 and result[4] == '-' and result[9] == '-'
  claim every i in 0..code_size { result[i + i / 4] == alphabet[digits_of(record)[i]] }

  digits = digits_of(record)
  var code = ""
  for i in 0..code_size {
    invariant code.size == i + max(0, i - 1) / 4

    if i == 4 or i == 8 { code.push('-') }
    code.push(alphabet[digits[i]])
  }

  code
}

pub fn read_hair_code(typed: Str) -> HairRecord {
  record_in(read_digits(typed, code_size)) else fail CodeProblem.mistyped
}

fn digits_of(record: HairRecord) -> [Digit; code_size] {
  (left, days) = (record.left, record.date.day_number() - first_day)
  var digits: [Digit; code_size] = [
    left.top,
    left.sides,
    Int(left.fade?.height else :off),
    left.fade?.edge else 0,
    days / (base * base * base * base),
    days / (base * base * base) % base,
    days / (base * base) % base,
    days / base % base,
    days % base,
    0,
    0,
  ]

  (digits[9], digits[10]) = check_digits(digits)
  digits
}

fn record_in(digits: [Digit]) -> HairRecord? {
  require digits.size == code_size

  if (digits[9], digits[10]) != check_digits(digits) { return none }
  (top, sides) = (try Notch.of(digits[0]), try Notch.of(digits[1]))
  (height, edge) = (try Fade.all.get(digits[2]), try Notch.of(digits[3]))
  is_possible = if height == :off { edge == 0 } else { edge < sides }
  if not is_possible { return none }
  fade = if height == :off { none } else { some(LastFade { height, edge }) }
  days = (((digits[4] * base + digits[5]) * base + digits[6]) * base + digits[7]) * base + digits[8]
  date = Date.from_day_number(try DayNumber.of(days + first_day))
  HairRecord { date, left: Scalp { top, sides, fade } }
}

// The base is prime, so no change to one or two characters, such as a swap, leaves both of these
// right.
fn check_digits(d: [Digit]) -> (Digit, Digit) {
  require d.size == code_size

  plain = d[0] + d[1] + d[2] + d[3] + d[4] + d[5] + d[6] + d[7] + d[8]
  weighted =
    d[0] + 2 * d[1] + 3 * d[2] + 4 * d[3] + 5 * d[4] + 6 * d[5] + 7 * d[6] + 8 * d[7] + 9 * d[8]
  (plain % base, weighted % base)
}

proof fn digits_restore_record(record: HairRecord) { claim record_in(digits_of(record)) == record }

pub proof fn hair_code_restores_record(record: HairRecord) {
  claim read_hair_code(hair_code_for(record)) returns restored and restored == record

  digits_restore_record(record)
  digits = digits_of(record)
  prove every digit in digits {
    is_symbol(alphabet[digit]) and digit_of(alphabet[digit]) == digit
  } by {
    symbol_reads_back(digit)
  }

  prove hair_code_for(record).bytes.filter(is_symbol) == digits.map(digit => alphabet[digit])
  prove read_digits(hair_code_for(record), code_size) returns found and found == digits
}
