// Picks rotations that reduce the clashes between voices.

part of evenbeats

// Returns the rotation of this pattern that clashes least with the others. Of those that tie, it
// picks the smallest move, and later rather than earlier, so it's 0 if no rotation is better.
pub fn Pattern.suggest_rotation(self, others: [Pattern]) -> Int fails Problem {
  claim succeeds == (shared_cycle([self] + others) succeeds)

  // It never clashes more than the original, or than any other rotation.
  claim if succeeds and shared_cycle([self] + others) returns span {
    clashes_with(@rotated(result), others, span) <= clashes_with(self, others, span)
      and every rotation: Int {
        clashes_with(@rotated(result), others, span)
          <= clashes_with(@rotated(rotation), others, span)
      }
  }

  span = shared_cycle([self] + others)
  clashes = clashes_by_rotation(self, others, span)
  proof unrotated(self)
  quietest_rotation(clashes)
}

// Returns the voice's clashes with the others, for each rotation from 0 up to its length.
fn clashes_by_rotation(voice: Pattern, others: [Pattern], span: Int) -> List<i128> {
  proved require line_up_after(others, span) and span % voice.cells.size == 0
  claim result.size == voice.cells.size
  claim every rotation: Int {
    every rotated: Pattern {
      if rotated.is_rotation_of(voice, rotation) {
        result[rotation.floor_mod(result.size)] == clashes_with(rotated, others, span)
      }
    }
  }

  steps = voice.steps()
  spec laps = span / steps
  one_cycle = step_costs(steps, others, span)
  costs = one_cycle + one_cycle  // With two cycles, a rotated hit's step doesn't have to wrap.
  prove every step in 0..2 * steps { costs[step] == cost_of_step(others, step, steps, laps) } by {
    cost_repeats(others, step - steps, steps, span)
  }

  var totals = List.filled(steps, i128(0))
  for step, is_hit in voice.cells {
    invariant totals.size == steps
    invariant every rotation in 0..steps {
      totals[rotation] == cost_of_hits(voice, step, rotation, others, laps)
    }

    if not is_hit { continue }
    for rotation in 0..steps {
      invariant totals.size == steps
      invariant every at in 0..steps {
        totals[at]
          == cost_of_hits(voice, if at < rotation { step + 1 } else { step }, at, others, laps)
      }

      totals[rotation] += costs[step + rotation]
    }
  }

  prove every rotation: Int {
    every rotated: Pattern {
      if rotated.is_rotation_of(voice, rotation) {
        totals[rotation.floor_mod(steps)] == clashes_with(rotated, others, span)
      }
    }
  } by {
    rotation_wraps(voice, rotation, rotated)
    costs_add_up(voice, rotation.floor_mod(steps), rotated, others, span)
  }

  totals
}

// Tries the rotations in the order 0, 1, -1, 2, -2 and so on, and keeps the first of the best.
fn quietest_rotation(clashes: [i128]) -> Int {
  require clashes.size > 0
  claim every count in clashes { clashes[result.floor_mod(clashes.size)] <= count }

  steps = clashes.size
  var best = 0, fewest = clashes[0]
  for distance in 1..steps / 2 + 1 {
    invariant -steps < best < steps
      and fewest == clashes[if best < 0 { steps + best } else { best }]
    invariant every at in 0..steps {
      if at < distance or at > steps - distance { fewest <= clashes[at] }
    }

    if clashes[distance] < fewest { (best, fewest) = (distance, clashes[distance]) }
    if clashes[steps - distance] < fewest {
      (best, fewest) = (-distance, clashes[steps - distance])
    }
  }

  best
}
