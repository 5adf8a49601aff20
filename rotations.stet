// Picks rotations that reduce the clashes between voices.

part of evenbeats

// Returns the rotation of this pattern that clashes least with the others. Of those that tie, it
// picks the smallest move, and later rather than earlier, so it's 0 if no rotation is better.
pub fn Pattern.suggest_rotation(self, others: [Pattern]) -> Int fails Problem {
  claim succeeds == (shared_cycle([self] + others) succeeds)
  claim succeeds or fails :cycle_too_long

  // It never clashes more than the original, or than any other rotation.
  claim if succeeds and shared_cycle([self] + others) returns span {
    clashes_with(@rotated(result), others, span) <= clashes_with(self, others, span)
      and every rotation: Int {
        clashes_with(@rotated(result), others, span)
          <= clashes_with(@rotated(rotation), others, span)
      }
  }

  // Any rotation that's a smaller move, or the same move made later, clashes more.
  claim if succeeds and shared_cycle([self] + others) returns span {
    every rotation in -@steps()..=@steps() {
      if wins_a_tie(rotation, result) {
        clashes_with(@rotated(result), others, span)
          < clashes_with(@rotated(rotation), others, span)
      }
    }
  }

  claim if succeeds { -@steps() < 2 * result <= @steps() }
  claim never panics

  span = shared_cycle([self] + others)
  clashes = clashes_by_rotation(self, others, span)
  quietest_rotation(clashes)
}

// The rotation is a smaller move than its rival, or as large but later.
pub spec fn wins_a_tie(rotation: Int, rival: Int) -> Bool {
  rotation.abs() < rival.abs() or (rotation.abs() == rival.abs() and rotation > rival)
}

// A rotation for each voice, and the voices with those rotations made.
pub data Arrangement { rotations: List<Int>, voices: List<Pattern> }

// Rotates the voices to reduce the clashes among all of them. They move one at a time, until no
// such move would help, so there may be a better arrangement that takes two moves at once. The
// first one keeps the beat, so where it would move, all the others go the opposite way instead.
pub fn suggest_rotations(voices: [Pattern]) -> Arrangement fails Problem {
  claim succeeds == (shared_cycle(voices) succeeds)
  claim succeeds or fails :cycle_too_long
  claim if succeeds { result.rearranges(voices) }
  claim if succeeds and voices.size > 0 { result.rotations[0] == 0 }

  // It never clashes more than the original.
  claim if succeeds and shared_cycle(voices) returns span {
    clashes_among(result.voices, span) <= clashes_among(voices, span)
  }

  // No voice is moved unless the group ends up with fewer clashes.
  claim if succeeds and shared_cycle(voices) returns span {
    result.rotations.all(rotation => rotation == 0)
      or clashes_among(result.voices, span) < clashes_among(voices, span)
  }

  // No voice has a move left that would help, not even the first.
  claim if succeeds and shared_cycle(voices) returns span {
    every index in 0..voices.size { is_settled(result.voices, index, voices[index], span) }
  }

  claim terminates
  claim never panics

  span = shared_cycle(voices)
  var arrangement = Arrangement { rotations: List.filled(voices.size, 0), voices }
  loop {
    decreases clashes_among(arrangement.voices, span)

    spec before = clashes_among(arrangement.voices, span)
    var has_moved = false
    for index in 1..voices.size {
      // Every move removes a clash, which is why the search ends.
      invariant clashes_among(arrangement.voices, span) <= before - Int(has_moved)

      // A move may unsettle an earlier voice, so only a pass with no moves settles them all.
      invariant has_moved
        or every done in 1..index { is_settled(arrangement.voices, done, voices[done], span) }

      if arrangement.improve(voices, index, span) { has_moved = true }
    }

    if has_moved { continue }

    // The first voice is tried last, since its move disturbs all the others.
    if voices.is_empty() or not arrangement.improve(voices, 0, span) { return arrangement }
    on_the_beat = arrangement.with_first_unmoved(voices)
    proof moving_together_keeps_clashes(
      arrangement.voices,
      -arrangement.rotations[0],
      on_the_beat.voices,
      span,
    )
    arrangement = on_the_beat
  }
}

// Moves one voice to its best rotation, unless it's already at one, and says whether it moved.
fn Arrangement.improve(edit self, originals: [Pattern], index: Int, span: Int) -> Bool {
  proved require 0 <= index < originals.size
    and @rearranges(originals)
    and line_up_after(originals, span)
  claim @rearranges(originals) and (index == 0 or @rotations[0] == old @rotations[0])
  claim clashes_among(@voices, span) <= clashes_among(old @voices, span) - Int(result)
  claim if not result {
    identical(self, old self) and is_settled(@voices, index, originals[index], span)
  }

  voice = originals[index]
  others = @voices[..index] + @voices[index + 1..]
  clashes = clashes_by_rotation(voice, others, span)
  best = quietest_rotation(clashes)
  now = @rotations[index]
  if clashes[best.floor_mod(clashes.size)] >= clashes[now.floor_mod(clashes.size)] {
    proof quietest_is_settled(@voices, index, voice, span)
    return false
  }

  proof one_voice_and_the_rest(@voices, index, span)
  @rotations[index] = best
  @voices[index] = voice.rotated(best)
  prove others == @voices[..index] + @voices[index + 1..]
  proof one_voice_and_the_rest(@voices, index, span)
  true
}

// Moves all the voices together, so that the first is back where it began.
fn Arrangement.with_first_unmoved(self, originals: [Pattern]) -> Arrangement {
  proved require originals.size > 0 and @rearranges(originals)
  claim result.rearranges(originals) and result.rotations[0] == 0
  claim are_rotated_together(result.voices, @voices, -@rotations[0])

  rotations = List.filled_by(originals.size, index => {
    smallest_move(@rotations[index] - @rotations[0], originals[index].steps())
  })

  voices = List.filled_by(originals.size, index => originals[index].rotated(rotations[index]))
  prove every index in 0..voices.size {
    voices[index].is_rotation_of(@voices[index], -@rotations[0])
  } by {
    rotations_add(
      originals[index],
      @rotations[index],
      @voices[index],
      -@rotations[0],
      rotations[index],
      voices[index],
    )
  }

  Arrangement { rotations, voices }
}

// Returns the rotation that ends in the same place, by the shorter way round the cycle.
fn smallest_move(rotation: Int, steps: Size) -> Int {
  proved require steps > 0
  claim -steps < 2 * result <= steps and result.floor_mod(steps) == rotation.floor_mod(steps)

  later = rotation.floor_mod(steps)
  if 2 * later <= steps { later } else { later - steps }
}

// Each voice is its original with the stated rotation, which goes the shorter way round.
pub spec fn Arrangement.rearranges(self, originals: [Pattern]) -> Bool {
  @voices.size == originals.size
    and @rotations.size == originals.size
    and every index in 0..originals.size {
      @voices[index].is_rotation_of(originals[index], @rotations[index])
        and -originals[index].cells.size < 2 * @rotations[index] <= originals[index].cells.size
    }
}

// No rotation of `original`, put in place of the voice at `index`, leaves the group fewer clashes.
pub spec fn is_settled(voices: [Pattern], index: Int, original: Pattern, span: Int) -> Bool {
  0 <= index < voices.size and every rotation: Int {
    every moved: Pattern {
      if moved.is_rotation_of(original, rotation) {
        clashes_among(voices, span)
          <= clashes_among(voices[..index] + [moved] + voices[index + 1..], span)
      }
    }
  }
}

// Returns the voice's clashes with the others, for each rotation from 0 up to its length.
fn clashes_by_rotation(voice: Pattern, others: [Pattern], span: Int) -> List<i128> {
  proved require line_up_after(others, span) and span % voice.cells.size == 0
  claim result.size == voice.cells.size
  claim every rotation: Int {
    every rotated: Pattern {
      if rotated.is_rotation_of(voice, rotation) {
        result[rotation.floor_mod(result.size)] == clashes_with(rotated, others, span)
      }
    }
  }

  steps = voice.steps()
  spec rounds = span / steps
  one_cycle = step_costs(steps, others, span)
  costs = one_cycle + one_cycle  // With two cycles, a rotated hit's step doesn't have to wrap.
  prove every step in 0..2 * steps { costs[step] == cost_of_step(others, step, steps, rounds) } by {
    cost_repeats(others, step - steps, steps, span)
  }

  // Rotations that are a period apart put the hits on the same costs, so only one is counted.
  period = shortest_period(costs, steps)
  var totals = List.filled(period, i128(0))
  for step, is_hit in voice.cells {
    invariant every rotation in 0..period {
      totals[rotation] == cost_of_hits(voice, step, rotation, others, rounds)
    }

    if not is_hit { continue }
    for rotation in 0..period {
      proof cost_fits(voice, step + 1, rotation, others, span)
      totals[rotation] += costs[step + rotation]
    }
  }

  clashes = List.filled_by(steps, rotation => totals[rotation % period])
  prove every rotation: Int {
    every rotated: Pattern {
      if rotated.is_rotation_of(voice, rotation) {
        clashes[rotation.floor_mod(steps)] == clashes_with(rotated, others, span)
      }
    }
  } by {
    rotation_wraps(voice, rotation, rotated)
    costs_add_up(voice, rotation.floor_mod(steps), rotated, others, span)
    total_repeats(voice, steps, rotation.floor_mod(steps), others, rounds, costs, period)
  }

  clashes
}

// Returns the fewest steps after which the costs repeat, given that they do after `steps`. That's
// a divisor of `steps`, so this tries leaving out each prime factor in turn.
fn shortest_period(costs: [i128], steps: Size) -> Size {
  proved require repeats_every(costs, steps)
  claim repeats_every(costs, result) and result <= steps

  var period = steps, unfactored = steps
  for factor in 2..steps + 1 {
    invariant 1 <= unfactored <= period <= steps and repeats_every(costs, period)

    while unfactored % factor == 0 {
      decreases unfactored

      unfactored /= factor
      shorter = period / factor
      if costs[shorter..] == costs[..costs.size - shorter] { period = shorter }
    }
  }

  period
}

// Tries the rotations in the order 0, 1, -1, 2, -2 and so on, and keeps the first of the best.
fn quietest_rotation(clashes: [i128]) -> Int {
  require clashes.size > 0
  claim every count in clashes { clashes[result.floor_mod(clashes.size)] <= count }
  claim -clashes.size < 2 * result <= clashes.size
  claim every rotation: Int {
    if wins_a_tie(rotation, result) {
      clashes[result.floor_mod(clashes.size)] < clashes[rotation.floor_mod(clashes.size)]
    }
  }

  steps = clashes.size
  var best = 0, fewest = clashes[0]
  for distance in 1..steps / 2 + 1 {
    invariant -steps < best < steps
      and fewest == clashes[if best < 0 { steps + best } else { best }]
    invariant -distance < best < distance and -steps < 2 * best <= steps
    invariant every done in 0..distance {
      fewest <= clashes[done] and (if wins_a_tie(done, best) { fewest < clashes[done] })
    }

    invariant every done in 1..distance {
      fewest <= clashes[steps - done]
        and (if wins_a_tie(-done, best) { fewest < clashes[steps - done] })
    }

    if clashes[distance] < fewest { (best, fewest) = (distance, clashes[distance]) }
    if clashes[steps - distance] < fewest {
      (best, fewest) = (-distance, clashes[steps - distance])
    }
  }

  best
}
