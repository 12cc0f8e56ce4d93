import ../geometry/space { Point }
import ./lettering

test "spare spaces are dropped before a name is measured, and its case is kept" {
  expect read_name("  Bob   Point  ") == "Bob Point"
  expect read_name("St. Pat 2?") == "St. Pat 2?"
  expect read_name("abcdefghijkl") == "abcdefghijkl"
  expect read_name(" abcde     ghijkl ") == "abcde ghijkl"
  expect read_name("") is none and read_name(" ".repeat(13)) is none
}

test "thirteen characters are too many" {
  expect read_name(each("abcdefghijklm", "abcdef  hijklm")) fails Refusal.too_long
}

// The last has twelve characters, in more than twelve bytes.
test "any other character is refused, even one that looks like a space" {
  typed = each("Mum's Knee", "Café", "<b>", "100%", "\tBob", "Bob\n", "A\u{a0}B", "abcdefghijké")
  expect read_name(typed) fails Refusal.wrong_characters
}

test "just these characters make a name, and each can be lettered" {
  var accepted = ""
  for code in 0..256 {
    name = (read_name("{Char(u8(code))}") catch _ { none }) else continue
    expect not lettering.write(name.upper_ascii(), Point {}, 0.0, 6.0).is_empty()
    accepted.add(name)
  }

  expect accepted == ".0123456789?ABCDEFGHIJKLMNOPQRSTUVWXYZabcdefghijklmnopqrstuvwxyz"
}

test "words come out one space apart, however many were typed" (gaps: [u8; 4], sizes: [u8; 3]) {
  words = sizes.map(size => "a".repeat(1 + size % 5))
  spaces = gaps.map(gap => " ".repeat(gap % 4))
  typed = "{spaces[0]}{words[0]} {spaces[1]}{words[1]} {spaces[2]}{words[2]}{spaces[3]}"
  if words.join(" ").size > 12 {
    expect read_name(typed) fails Refusal.too_long
  } else {
    expect read_name(typed) == words.join(" ")
  }
}
