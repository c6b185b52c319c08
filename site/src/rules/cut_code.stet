// The card's first code, which holds the whole of a cut in nine characters.
//
// Cards are kept for years, so the order of the digits, the scale of lengths and the order of each
// choice's cases must never change.
import ./cut { BeardShape, Cut, Fade, FadeStart, Neckline, Request, Services, Styling }
import ./length { Lengths, Notch }
import ./spelling {
  CodeProblem, Digit, alphabet, base, digit_of, is_symbol, read_digits, symbol_reads_back,
}

const code_size = 9

// The one digit that isn't a notch stands for a beard whose length he hasn't chosen.
const unchosen_beard = 30

// Writes a code such as "H75-NB4-A4R".
pub fn code_for(request: Request) -> Text {
  claim result.size == 11 and result[3] == '-' and result[7] == '-'
  claim every i in 0..code_size { result[i + i / 3] == alphabet[digits_of(request)[i]] }

  digits = digits_of(request)
  var code = ""
  for i in 0..code_size {
    invariant code.size == i + max(0, i - 1) / 3

    if i == 3 or i == 6 { code.push('-') }
    code.push(alphabet[digits[i]])
  }

  code
}

pub fn read_code(typed: Str) -> Request {
  request_of(read_digits(typed, code_size)) else fail CodeProblem.mistyped
}

fn digits_of(request: Request) -> [Digit; code_size] {
  cut = request.cut
  var digits: [Digit; code_size] = [
    cut.lengths.top,
    cut.lengths.sides,
    if request.has_chosen_beard { cut.lengths.beard } else { unchosen_beard },
    Int(cut.fade) * 6 + cut.fade_start,
    Int(cut.styling) * 4 + Int(cut.beard_shape),
    Int(cut.neckline),
    cut.services.bits / 16,
    cut.services.bits % 16,
    0,
  ]

  digits[8] = check_digit(digits)
  digits
}

fn request_of(digits: [Digit]) -> Request? {
  require digits.size == code_size

  if digits[8] != check_digit(digits) or digits[7] >= 16 { return none }
  has_chosen_beard = digits[2] != unchosen_beard
  cut = Cut {
    lengths: Lengths {
      top: try Notch.of(digits[0]),
      sides: try Notch.of(digits[1]),
      beard: if has_chosen_beard { try Notch.of(digits[2]) } else { 0 },
    },
    fade: try Fade.all.get(digits[3] / 6),
    fade_start: digits[3] % 6,
    styling: try Styling.all.get(digits[4] / 4),
    beard_shape: BeardShape.all[digits[4] % 4],
    neckline: try Neckline.all.get(digits[5]),
    services: Services { bits: try u8.of(digits[6] * 16 + digits[7]) },
  }

  Request { cut, has_chosen_beard }
}

// Each place has a weight of its own and the base is prime, so one wrong character always changes
// this, and so do two that have changed places.
fn check_digit(d: [Digit]) -> Digit {
  require d.size == code_size

  (d[0] + 2 * d[1] + 3 * d[2] + 4 * d[3] + 5 * d[4] + 6 * d[5] + 7 * d[6] + 8 * d[7]) % base
}

// A beard that he hasn't chosen has no length to restore, since it keeps whatever it has that day.
spec fn asks_the_same(one: Request, other: Request) -> Bool {
  one.has_chosen_beard == other.has_chosen_beard
    and every today: Lengths { one.on(today) == other.on(today) }
}

proof fn digits_restore_cut(request: Request) {
  claim request_of(digits_of(request)) is some(restored) and asks_the_same(restored, request)
}

pub proof fn code_restores_cut(request: Request) {
  claim read_code(code_for(request)) returns restored and asks_the_same(restored, request)

  digits_restore_cut(request)
  digits = digits_of(request)
  prove every digit in digits {
    is_symbol(alphabet[digit]) and digit_of(alphabet[digit]) == digit
  } by {
    symbol_reads_back(digit)
  }

  prove code_for(request).bytes.filter(is_symbol) == digits.map(digit => alphabet[digit])
  prove read_code(code_for(request)) returns restored and request_of(digits) == restored
}

pub proof fn code_leaves_out_todays_hair(request: Request, today: Lengths) {
  claim digits_of(Request { ..request, cut: request.on(today) }) == digits_of(request)
}
