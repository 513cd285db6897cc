import sim

test "case and surrounding space don't matter" {
  expect Code.read(" r-1\u{a0}") == Code.read("R-1")
  expect Code.read("R-1") != Code.read("R-10")
  expect Code.read(" r-1\n") is some(code) and "{code}" == "R-1"
}

test "a blank isn't a code" { expect Code.read(each("", " \t")) is none }

// ## Codes that are typed in different ways

table Sign  | ways: Str {
  i         | "I,i,İ,ı,Ｉ"
  o         | "O,o,Ｏ"
  o_umlaut  | "Ö,ö,O\u{308},o\u{308},o\u{200b}\u{308}"
  z_caron   | "Ž,ž,z\u{30c}"
  sharp_s   | "SS,ss,ß,ẞ"
  sigma     | "Σ,σ,ς"
  one       | "1,１"
  dash      | "-,－"
  two_words | "A B,a  b,A\u{a0}B,A\tB,A \u{200b} B"
}

const unseen = ",\u{feff},\u{200b},\u{ad},\u{200e}"
const margins = ", ,\u{a0},\r\n,\u{feff} ,\u{3000}"

fn one_of(choices: Str) -> Text { sim.one_of(choices.split(',').map(choice => "{choice}")) }

fn typed(signs: [Sign]) -> Text {
  var text = one_of(margins)
  for sign in signs { text += one_of(sign.ways) + one_of(unseen) }
  text + one_of(margins)
}

test "two codes match exactly if they read the same" (signs: List<Sign>, others: List<Sign>) {
  code = Code.read(typed(signs))
  expect (code is none) == signs.is_empty()
  expect Code.read(typed(signs)) == code
  expect (Code.read(typed(others)) == code) == (others == signs)
}

test "different signs are never taken for each other" (a: Sign, b: Sign) {
  expect (Code.read(typed([a])) == Code.read(typed([b]))) == (a == b)
}

test "a code that's printed reads back the same" (text: Text) {
  if Code.read(text) is some(code) { expect Code.read("{code}") == code }
}
