import evenbeats { Pattern }

test "each usual way to write a pattern is read" {
  pattern = Pattern.parse(each("x..x.", "X--X-", "10010"))
  expect pattern.cells == [true, false, false, true, false]
  expect pattern.steps() == 5 and pattern.hits() == 2
  expect "{pattern}" == "x..x."
}

test "an empty pattern or an unknown symbol is refused" {
  expect Pattern([]) fails :no_steps
  expect Pattern.parse("") fails :no_steps
  expect Pattern.parse(each("x. x", "x.é")) fails :unknown_symbol(2)
}

test "a pattern reads back from its text" (pattern: Pattern) {
  expect Pattern.parse("{pattern}") == pattern
}

test "a pattern repeats in both directions" {
  pattern = Pattern.parse("x..")
  expect pattern.is_hit(each(-3, 0, 300, Int.max_value() - 1))
  expect not pattern.is_hit(each(-1, 1, 302, Int.min_value()))
}
