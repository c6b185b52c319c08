import ./cut { Service }
import ./length { length_of }
import ./samples { millimetres }

const sample_cut = Cut {
  lengths: millimetres(45.0, 6.0, 3.0),
  styling: :lifted,
  fade: :mid,
  fade_start: 1,
  neckline: :round,
  beard_shape: :lined,
  services: Services { bits: 130 },
}

const sample = Request { cut: sample_cut, has_chosen_beard: true }

// This was worked out by hand. The digits are 15 5 3, 19 9 2, 8 2, and 239 % 31 is 22.
test "a code that's on a card today will always mean the same cut" {
  expect code_for(sample) == "H75-NB4-A4R"
  expect read_code("H75-NB4-A4R") == sample
  expect Service.all.filter(service => sample_cut.services.has(service)) == [:hot_towel, :cologne]
}

// The beard's digit is 30 in place of 3, and 320 % 31 is 10.
test "a beard that he hasn't chosen has a character of its own" {
  expect code_for(Request { ..sample, has_chosen_beard: false }) == "H7Z-NB4-A4C"
  restored = read_code("H7Z-NB4-A4C")
  expect not restored.has_chosen_beard and restored.on(sample_cut.lengths) == sample_cut
}

test "the lengths and choices keep their places in a code" {
  expect List.filled_by(30, notch => length_of(Notch(notch))) == [
    0, 5, 15, 30, 45, 60, 100, 130, 160, 190, 220, 250, 300, 350, 400, 450, 500, 550, 600, 650, 700,
    750, 800, 900, 1000, 1100, 1200, 1300, 1400, 1500,
  ]
  expect Fade.all == [:off, :taper, :low, :mid, :high]
  expect Styling.all == [:forward, :parted, :lifted, :swept_back]
  expect Neckline.all == [:natural, :square, :round]
  expect BeardShape.all == [:full, :lined, :goatee, :moustache]
  expect Service.all
    == [:wash, :hot_towel, :ear_flame, :eyebrows, :nose_wax, :mask, :massage, :cologne]
}

test "case, dashes and spaces don't matter" { expect read_code(" h75 nb4a4r\n") == sample }

const separators: [Str; 8] = ["", "-", " ", "–", "—", "\u{a0}", "\u{2007}", "\u{202f}"]

type Separator = Int where 0 <= it < 8

test "any code reads the same with dashes or spaces of any kind, anywhere in it" (
  request: Request,
  gaps: [Separator; 10],
) {
  symbols = code_for(request).replace("-", "")
  var typed: Text = separators[gaps[9]]
  for i in 0..code_size { typed.add(symbols[i..i + 1] + separators[gaps[i]]) }
  expect read_code(typed) returns restored and code_for(restored) == code_for(request)
}

test "text that isn't a code is refused" {
  expect read_code("") fails :wrong_size
  expect read_code("H75-NB4-A4") fails :wrong_size
  expect read_code("H75-NB4-A4RR") fails :wrong_size
  expect read_code("H75-NB4-A4O") fails :mistyped

  // A dagger is made of bytes that are also in an en dash and a no-break space.
  expect read_code("H75†NB4†A4R") fails :wrong_size
}

test "one wrong character is always noticed" (request: Request) {
  symbols = code_for(request).replace("-", "").into_bytes()
  for i in 0..code_size {
    for symbol in alphabet.bytes {
      if symbol == symbols[i] { continue }
      var typed = copy symbols
      typed[i] = symbol
      expect read_code(typed.utf8_lossy()) fails :mistyped
    }
  }
}

test "two characters that have changed places are always noticed" (request: Request) {
  symbols = code_for(request).replace("-", "").into_bytes()
  for i in 0..code_size {
    for j in 0..i {
      if symbols[i] == symbols[j] { continue }
      var typed = copy symbols
      typed.swap(i, j)
      expect read_code(typed.utf8_lossy()) fails :mistyped
    }
  }
}
