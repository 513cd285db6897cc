test "case and surrounding space don't matter" {
  expect Code.read(" r-1\u{a0}") == Code.read("R-1")
  expect Code.read("R-1") != Code.read("R-10")
  expect Code.read(" r-1\n") is some(code) and "{code}" == "R-1"
}

test "a blank isn't a code" { expect Code.read(each("", " \t")) is none }
