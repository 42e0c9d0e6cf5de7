test "likeness is the share of letters that need no edit" {
  expect percent("darvan", "darwan") == 83
  expect percent("bagh", "bahg") == 75
  expect percent("kotal", "kotl") == 80
  expect percent("باغ", "باق") == 66
  expect percent("abc", "xy") == 0 and percent("", "") == 100
}

fn slow_edits(from: [Char], to: [Char]) -> Int {
  if from.is_empty() or to.is_empty() { return from.size + to.size }
  var ways: List<Int> = [
    slow_edits(from[1..], to) + 1,
    slow_edits(from, to[1..]) + 1,
    slow_edits(from[1..], to[1..]) + (if from[0] == to[0] { 0 } else { 1 }),
  ]
  if from.get(1) == to[0] and to.get(1) == from[0] { ways.push(slow_edits(from[2..], to[2..]) + 1) }
  ways.min() else panic("there are three ways")
}

fn short_word(picks: [u8]) -> List<Char> {
  picks.filter(n => n % 4 != 0).map(n => Char(96 + n % 4))
}

test "edits agree with trying every way" (first: [u8; 5], second: [u8; 5]) {
  (from, to) = (short_word(first), short_word(second))
  expect edits(from, to) == slow_edits(from, to)
}

test "only the letters that differ are marked" {
  marked =
    compare("Déh-Now", "deh naw").map(it => if it.is_different { "[{it.text}]" } else { it.text })
  expect marked == ["Déh-N", "[o]", "w"]
}
