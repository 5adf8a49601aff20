import evenbeats { Overfill, Problem, Rhythm }

fn drawn(rhythm: Rhythm) -> Text { "{rhythm.pattern()}" }

expect drawn(Rhythm(3, 8)) == "x..x..x."
expect drawn(Rhythm(5, 13)) == "x..x..x.x..x."
expect drawn(Rhythm(0, 4)) == "...."
expect drawn(Rhythm(4, 4)) == "xxxx"

test "a rotation moves the hits later, and wraps" {
  expect drawn(Rhythm(1, 4, 1)) == ".x.."
  expect drawn(Rhythm(5, 8, 6)) == "x.xx.xx."
  expect Rhythm(3, 8, each(-7, 9, Int.min_value() + 1)) == Rhythm(3, 8, 1)
}

test "impossible counts are refused" {
  expect Rhythm(0, each(0, -1)) fails :no_steps
  expect Rhythm(9, 8) fails :does_not_fit(Overfill { hits: 9, room: 8 })
  expect Rhythm(-1, 8) fails :does_not_fit(Overfill { hits: -1, room: 8 })
}

test "each hit is on its exact time, or the first step after it" {
  for steps in 1..=40 {
    for hits in 0..=steps {
      rhythm = Rhythm(hits, steps)
      expected = List.filled_by(hits, hit => (hit * steps).ceil_div(hits))
      for step in -steps..2 * steps {
        expect rhythm.is_hit(step) == expected.has(step.floor_mod(steps))
      }
    }
  }
}

test "the longest cycle has its one rest in the right place" {
  longest = Int.max_value()
  rhythm = Rhythm(longest - 1, longest)

  // Like 3 in 4, which is x.xx, it rests on step 1.
  expect not rhythm.is_hit(each(1, 1 - longest))
  expect rhythm.is_hit(each(0, 2, longest - 1, longest, Int.min_value()))
}

test "the next hit is the first that a walk would meet" {
  for steps in 1..=16 {
    for hits in 1..=steps {
      rhythm = Rhythm(hits, steps, 3)
      for from in -steps..=steps {
        var step = from
        while not rhythm.is_hit(step) { step += 1 }
        expect rhythm.next_hit(from) == step
      }
    }
  }
}

test "the next hit is found from a distant step" {
  expect Rhythm(3, 8).next_hit(8_000_000_000_000_000_001) == 8_000_000_000_000_000_003
  expect Rhythm(3, 8).next_hit(Int.min_value() + 1) == Int.min_value() + 3
  expect Rhythm(1, Int.max_value()).next_hit(1) == Int.max_value()
}

test "silence has no next hit, and one that an Int can't hold is refused" {
  expect Rhythm(0, 8).next_hit(each(0, Int.max_value())) is none
  expect Rhythm(3, 8).next_hit(Int.max_value()) fails :past_last_step
}

test "a rhythm prints its counts, and a refusal says what was wrong" {
  expect "{Rhythm(3, 8)}" == "3 in 8"
  expect "{Rhythm(5, 8, -2)}" == "5 in 8, rotated by 6"
  expect ("{Rhythm(9, 8)}" catch problem { "{problem}" }) == "expected 0 to 8 hits, but got 9"
}

fn message(problem: Problem) -> Text { "{problem}" }

test message {
  :no_steps          => "a cycle needs at least one step"
  :unknown_symbol(2) => "step 2 is neither a hit (x) nor a rest (.)"
  :different_lengths => "only patterns of the same length can be merged"
  :past_last_step    => "the next hit is after the last step that an Int can hold"
  :cycle_too_long    => "these voices take more steps to line up than an Int can hold"
  :too_many_clashes  => "these voices have more clashes than an Int can hold"
}

test "rhythms that sound the same are equal only if their rotations are" {
  expect Rhythm(4, 16, 4) != Rhythm(4, 16)
  expect Rhythm(4, 16, 4).pattern() == Rhythm(4, 16).pattern()
}
