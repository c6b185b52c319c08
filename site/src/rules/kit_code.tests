// These were worked out by hand. #½ and #5 are 4 and 256, and (4096 + 260) * 97 is 422532.
test "a shop link that's in use today will always mean the same guards" {
  expect code_for_kit(Kit {}) == "397312" and read_kit_code("397312") == Kit {}
  expect code_for_kit(Kit { missing: [:five, :half] }) == "422532"
  expect read_kit_code("422532") == Kit { missing: [:half, :five] }
  expect read_kit_code("794236") == Kit { missing: Blade.all[2..] }
}

test "text that isn't a kit's code is refused" {
  text =
    each("", "all", "0397312", "+397312", "397312 ", "-397312", "397409", "9223372036854775807")
  expect read_kit_code(text) is none
}

test "a code that's cut short, or has a digit lost, wrong or swapped, is always noticed" (
  kit: Kit,
) {
  code = code_for_kit(kit)
  for i in 0..code.size {
    expect read_kit_code(code[..i]) is none and read_kit_code(code[..i] + code[i + 1..]) is none
    for digit in 0..=9 {
      wrong = "{code[..i]}{digit}{code[i + 1..]}"
      expect wrong == code or read_kit_code(wrong) is none
    }

    for j in 0..i {
      var swapped = code.into_bytes()
      swapped.swap(i, j)
      expect code[i] == code[j] or read_kit_code(swapped.utf8_lossy()) is none
    }
  }
}
