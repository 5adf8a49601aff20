// Shows that widening and folding a voice finds the steps that it would ever come near.

part of evenbeats

spec fn Pattern.is_widening_of(self, other: Pattern, clearance: Int) -> Bool {
  @cells.size == other.cells.size
    and every step, cell in @cells { cell == other.comes_near(step, clearance) }
}

spec fn Pattern.is_folding_of(self, other: Pattern) -> Bool {
  every at, cell in @cells {
    cell == any step in 0..other.cells.size { other.cells[step] and step % @cells.size == at }
  }
}

spec fn is_clear_of(patterns: [Pattern], step: Int) -> Bool {
  every pattern in patterns { not pattern.sounds(step) }
}

proof fn clear_steps_repeat(patterns: [Pattern], step: Int, period: Int) {
  require line_up_after(patterns, period)
  claim is_clear_of(patterns, step.floor_mod(period)) == is_clear_of(patterns, step)
}

proof fn one_cycle_is_far_enough(pattern: Pattern, step: Int, clearance: Int) {
  require 0 <= step < pattern.cells.size
  claim pattern.comes_near(step, clearance)
    == pattern.comes_near(step, min(clearance, pattern.cells.size))

  steps = pattern.cells.size
  if clearance > steps {
    prove every near in step - clearance..=step + clearance {
      if pattern.sounds(near) { pattern.comes_near(step, steps) }
    } by {
      prove pattern.sounds(near.floor_mod(steps))
    }
  }
}

proof fn nearness_repeats(pattern: Pattern, step: Int, cycles: Int, clearance: Int) {
  require pattern.comes_near(step, clearance)
  claim pattern.comes_near(step + cycles * pattern.cells.size, clearance)

  steps = pattern.cells.size
  prove every near in step - clearance..=step + clearance {
    if pattern.sounds(near) { pattern.comes_near(step + cycles * steps, clearance) }
  } by {
    position_repeats(near, cycles, steps)
  }
}

proof fn widening_repeats(other: Pattern, wide: Pattern, step: Int, clearance: Int) {
  require wide.is_widening_of(other, clearance)
  claim wide.sounds(step) == other.comes_near(step, clearance)

  steps = other.cells.size
  if wide.sounds(step) {
    nearness_repeats(other, step.floor_mod(steps), step.floor_div(steps), clearance)
  } else if other.comes_near(step, clearance) {
    nearness_repeats(other, step, -step.floor_div(steps), clearance)
  }
}

// Which repeat brings `step` onto `target`, in a cycle of this length.
spec fn meeting_repeat(step: Int, target: Int, steps: Int, length: Int, common: Int) -> Int {
  require length > 0, common > 0

  ((target - step) / common * gcd_mix(steps, length, common).first).floor_mod(length)
}

proof fn some_repeat_meets(step: Int, target: Int, steps: Int, length: Int, common: Int) {
  require is_gcd(steps, length, common), 0 <= target < length
  require target % common == step.floor_mod(common)
  claim (step + meeting_repeat(step, target, steps, length, common) * steps).floor_mod(length)
    == target

  gcd_is_a_mix(steps, length, common)
  apart = (target - step) / common
  prove target - step == apart * common
}

proof fn folding_finds_meetings(
  other: Pattern,
  wide: Pattern,
  taken: Pattern,
  step: Int,
  steps: Int,
  clearance: Int,
) {
  require wide.is_widening_of(other, clearance), taken.is_folding_of(wide)
  require is_gcd(steps, other.cells.size, taken.cells.size)
  claim taken.sounds(step) == not misses(other, step, steps, clearance)

  length = other.cells.size
  common = taken.cells.size

  prove every target in 0..length {
    if wide.cells[target] and target % common == step.floor_mod(common) {
      not misses(other, step, steps, clearance)
    }
  } by {
    repeat = meeting_repeat(step, target, steps, length, common)
    some_repeat_meets(step, target, steps, length, common)
    widening_repeats(other, wide, step + repeat * steps, clearance)
  }
}

proof fn cycles_have_the_hits(pattern: Pattern, cycles: Int) {
  require cycles >= 0
  decreases cycles
  claim pattern.hits_in(0, cycles * pattern.cells.size) == cycles * pattern.hits()

  if cycles > 0 {
    steps = pattern.cells.size
    cycles_have_the_hits(pattern, cycles - 1)
    stretches_join(pattern, 0, (cycles - 1) * steps, steps)
  }
}

proof fn room_is_counted(one_repeat: Pattern, steps: Int, others: [Pattern], clearance: Int) {
  require steps > 0, steps % one_repeat.cells.size == 0
  require every step in 0..steps {
    one_repeat.sounds(step) == is_free(step, steps, others, clearance)
  }

  claim room_for(steps, others, clearance) == steps / one_repeat.cells.size * one_repeat.hits()

  cycles_have_the_hits(one_repeat, steps / one_repeat.cells.size)
}
