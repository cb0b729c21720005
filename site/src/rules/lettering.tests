test "rows break between words, and where the editor broke them" {
  expect wrap("aa bb cc\n\ndd\n", 234) == ["aa bb", "cc", "", "dd"]
  expect wrap("aa bb", 233) == ["aa", "bb"]
  expect wrap("", 100) == [""]
}

test "a word that's wider than a row is cut between letters" {
  expect wrap("õõõõõ", 100) == ["õõ", "õõ", "õ"]
}

test "wrapping loses no letter, and no row is too wide" (text: Text, extra: u8) {
  width = 125 + Int(extra)
  rows = wrap(text, width)
  expect rows.join(" ").words().list().join("") == text.words().list().join("")
  expect rows.all(row => width_of(row) <= width)
}

expect size_to_fit("aaaa", 100.0, 7.0) == 7.0
expect size_to_fit("aaaa", 10.0, 7.0) == 5.0
