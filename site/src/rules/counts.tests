test "a count is read however its thousands and digits are written" {
  expect read(each("1200", "1,200", "1 200", "1\u{a0}200", "1\u{2009}200", "1200.0", "۱۲۰۰"))
    == 1200
  expect read("0") == 0
}

test "a count that could mean two things, or none, isn't guessed" {
  expect read(each("", "1.200", "12,5", ",200", "-4", "40-50", "about 40", "99999999999")) is none
}

test "a fraction, or two counts in one cell, isn't read as thousands" {
  expect read(each("0,500", "۰,۵۰۰", "01,200", "1 200,500", "85\n120", "85\t120")) is none
}

test "any count reads back" (count: u32) { expect read(Int(count).with_commas()) == count }

test "digits in groups are a count only if that's how the number's thousands are written" {
  marks = [",", " ", "\u{a0}", "\u{202f}", ".", "'", ", ", "\t", "\n", "\r", "\u{85}", "\u{2028}"]
  groups: List<Text> = ["0", "1", "07", "85", "000", "007", "120", "1200"]
  tails = marks.flat_map(mark => groups.map(group => Text("{mark}{group}")))
  first = groups[each(0..groups.size)]
  for tail in tails.filter(it => it != ".0") {
    for last in [""] + tails.filter(it => it.ends_with("120")) {
      written = first + tail + last
      number = written.bytes.filter(it => it.is_digit()).utf8_lossy().to_int() else panic("digits")
      spaced = written.replace("\u{a0}", " ").replace("\u{202f}", " ")
      is_right = [",", " "].any(mark => number.with_commas().replace(",", mark) == spaced)
      expect (written, read(written)) == (written, if is_right { u32.of(number) } else { none })
    }
  }
}
