import evenbeats { Pattern, Rhythm }

test "each usual way to write a pattern is read" {
  pattern = Pattern.parse(each("x..x.", "X--X-", "10010"))
  expect pattern.cells == [true, false, false, true, false]
  expect pattern.steps() == 5 and pattern.hits() == 2
  expect "{pattern}" == "x..x."
}

test "an empty pattern or an unknown symbol is refused" {
  expect Pattern([]) fails :no_steps
  expect Pattern.parse("") fails :no_steps
  expect Pattern.parse(each("x. x", "x.é")) fails :unknown_symbol(2)
}

test "a pattern reads back from its text" (pattern: Pattern) {
  expect Pattern.parse("{pattern}") == pattern
}

test "a pattern repeats in both directions" {
  pattern = Pattern.parse("x..")
  expect pattern.is_hit(each(-3, 0, 300, Int.max_value() - 1))
  expect not pattern.is_hit(each(-1, 1, 302, Int.min_value()))
}

test "a rotation moves the hits later, and wraps" {
  expect "{Pattern.parse("xx...").rotated(each(4, -1, 14))}" == "x...x"
  expect "{Pattern.parse("xx...").rotated(Int.min_value())}" == "..xx."
}

test "a pattern rotates and finds hits as its rhythm does" (rotation: Int, from: i32) {
  for hits in 0..=12 {
    rhythm = Rhythm(hits, 12, rotation)
    pattern = Rhythm(hits, 12).pattern().rotated(rotation)
    expect pattern == rhythm.pattern()
    expect pattern.next_hit(from) == rhythm.next_hit(from)
  }
}

test "the next hit may be in the next cycle, or past the last step" {
  pattern = Pattern.parse(".xx.....")
  expect pattern.next_hit(2) == 2
  expect pattern.next_hit(3) == 9
  expect pattern.next_hit(Int.min_value()) == Int.min_value() + 1
  expect pattern.next_hit(Int.max_value()) fails :past_last_step
  expect Pattern.parse("...").next_hit(Int.max_value()) is none
}
