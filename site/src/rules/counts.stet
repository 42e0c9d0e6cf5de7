// A count of households, as a team wrote it.
import unicode

// Reads 1200, 1,200, 1 200 or 1200.0, in the digits of any script. It refuses 1.200, 12,5,
// 0,500 and 1 200,500, which mean different things in different countries.
pub fn read(written: Str) -> u32? {
  var ascii = ""
  for letter in written.chars {
    if unicode.digit_value(letter) is some(digit) {
      ascii.add("{digit}")
    } else {
      ascii.push_char(if is_space_in_line(letter) { ' ' } else { letter })
    }
  }

  mark: u8 = if ascii.has(' ') { ' ' } else { ',' }
  groups = (ascii.strip_suffix(".0") else ascii).split(mark).list()
  if groups.size > 1 and not are_thousands(groups) { return none }
  u32.of(try groups.join("").parse_digits(10))
}

// A tab or a line break parts two numbers, and not the thousands of one.
fn is_space_in_line(letter: Char) -> Bool { unicode.category(letter) == :space_separator }

fn are_thousands(groups: [Str]) -> Bool {
  1 <= groups[0].size <= 3
    and not groups[0].starts_with("0")
    and groups[1..].all(group => group.size == 3)
}
