// How the cut's code and the hair code are spelled: their alphabet, and what a reader overlooks.
// Cards are kept for years, so the alphabet must never change.

// It leaves out 0, O, 1, I and L, which are easily mistaken for each other.
pub const alphabet = "23456789ABCDEFGHJKMNPQRSTUVWXYZ"
pub const base = 31

pub type Digit = Int where 0 <= it < base

pub type CodeProblem = wrong_size | mistyped

// Reads either kind of code in either case, and takes no notice of dashes and spaces.
pub fn read_digits(typed: Str, size: Int) -> List<Digit> {
  spec read = symbols_in(typed)
  claim succeeds == (read.size == size and every symbol in read { digit_of(symbol) is not none })
  claim if succeeds {
    result.size == size and every i in 0..size { digit_of(read[i]) == result[i] }
  }

  symbols = symbols_in(typed)
  if symbols.size != size { fail CodeProblem.wrong_size }
  var digits = List<Digit>()
  for symbol in symbols { digits.push(digit_of(symbol) else fail CodeProblem.mistyped) }

  digits
}

pub fn symbols_in(typed: Str) -> List<u8> { without_wide_gaps(typed).bytes.filter(is_symbol) }

// A phone or a message may put these in place of hyphens and spaces: the en dash, the em dash, and
// the no-break spaces.
const wide_gaps: [Str; 5] = ["–", "—", "\u{a0}", "\u{2007}", "\u{202f}"]

fn without_wide_gaps(typed: Str) -> Text {
  claim if typed.bytes.all(byte => byte < 128) { result == typed }

  var text: Text = typed
  for gap in wide_gaps { text = text.replace(gap, "") }

  text
}

pub fn is_symbol(byte: u8) -> Bool { byte != '-' and not byte.is_space() }

pub fn digit_of(byte: u8) -> Digit? {
  capital = if byte is 'a'..='z' { byte - 'a' + 'A' } else { byte }
  Digit.of(try alphabet.find(capital))
}

pub proof fn symbol_reads_back(digit: Digit) {
  claim is_symbol(alphabet[digit]) and digit_of(alphabet[digit]) == digit
}
