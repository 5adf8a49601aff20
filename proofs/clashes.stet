// Shows that counting clashes by the cost of each step gives what a walk through the whole shared
// cycle would, in whichever order the voices are taken.

part of evenbeats

spec fn cost_of_step(others: [Pattern], step: Int, stride: Int, rounds: Int) -> Int {
  others.sum(other => meetings(other, step, stride, rounds))
}

// These are the costs of each step, for a voice that has so many.
spec fn are_costs(costs: [i128], others: [Pattern], span: Int) -> Bool {
  every step, cost in costs {
    cost == cost_of_step(others, step, costs.size, span / costs.size)
  }
}

// The cost of the hits among the voice's first `length` cells, once they're rotated.
spec fn cost_of_hits(
  voice: Pattern,
  length: Int,
  rotation: Int,
  others: [Pattern],
  rounds: Int,
) -> Int {
  decreases max(length, 0)

  if length <= 0 or length > voice.cells.size { return 0 }
  cost = cost_of_step(others, length - 1 + rotation, voice.cells.size, rounds)
  cost_of_hits(voice, length - 1, rotation, others, rounds)
    + if voice.cells[length - 1] { cost } else { 0 }
}

// The clashes of a rotated voice with another, in the `length` steps from `start`.
spec fn overlap(voice: Pattern, rotation: Int, other: Pattern, start: Int, length: Int) -> Int {
  decreases max(length, 0)

  if length <= 0 { return 0 }
  step = start + length - 1
  overlap(voice, rotation, other, start, length - 1)
    + Int(voice.sounds(step - rotation) and other.sounds(step))
}

proof fn overlaps_join(
  voice: Pattern,
  rotation: Int,
  other: Pattern,
  start: Int,
  first: Int,
  second: Int,
) {
  require first >= 0, second >= 0
  decreases second
  claim overlap(voice, rotation, other, start, first + second)
    == overlap(voice, rotation, other, start, first)
      + overlap(voice, rotation, other, start + first, second)

  if second > 0 {
    overlaps_join(voice, rotation, other, start, first, second - 1)
  }
}

// A shared cycle has the same clashes wherever it's taken to start.
proof fn overlap_slides(voice: Pattern, rotation: Int, other: Pattern, start: Int, span: Int) {
  require start >= 0, span > 0, span % voice.cells.size == 0, span % other.cells.size == 0
  decreases start
  claim overlap(voice, rotation, other, start, span) == overlap(voice, rotation, other, 0, span)

  if start > 0 {
    overlap_slides(voice, rotation, other, start - 1, span)
    overlaps_join(voice, rotation, other, start - 1, 1, span)
    repeats_after(voice, start - 1 - rotation, span)
    repeats_after(other, start - 1, span)
  }
}

proof fn clashes_are_overlap(
  voice: Pattern,
  rotation: Int,
  rotated: Pattern,
  other: Pattern,
  span: Int,
) {
  require rotated.is_rotation_of(voice, rotation), span >= 0
  decreases span
  claim clashes_between(rotated, other, span) == overlap(voice, rotation, other, 0, span)

  if span > 0 {
    clashes_are_overlap(voice, rotation, rotated, other, span - 1)
    position_moves(span - 1, -rotation, voice.cells.size)
  }
}

// Going through the steps in order is the same as going through each cell's rounds in turn.
proof fn overlap_is_cost(voice: Pattern, rotation: Int, other: Pattern, rounds: Int) {
  require rounds >= 0
  decreases rounds
  claim overlap(voice, rotation, other, rotation, rounds * voice.cells.size)
    == cost_of_hits(voice, voice.cells.size, rotation, [other], rounds)

  steps = voice.cells.size
  if rounds > 0 {
    overlap_is_cost(voice, rotation, other, rounds - 1)
    overlaps_join(voice, rotation, other, rotation, (rounds - 1) * steps, steps)
    round_adds_cost(voice, steps, rotation, other, rounds - 1)
  }
}

proof fn round_adds_cost(voice: Pattern, length: Int, rotation: Int, other: Pattern, rounds: Int) {
  require 0 <= length <= voice.cells.size, rounds >= 0
  decreases length
  claim cost_of_hits(voice, length, rotation, [other], rounds + 1)
    == cost_of_hits(voice, length, rotation, [other], rounds)
      + overlap(voice, rotation, other, rotation + rounds * voice.cells.size, length)

  if length > 0 { round_adds_cost(voice, length - 1, rotation, other, rounds) }
}

proof fn costs_join(voice: Pattern, length: Int, rotation: Int, others: [Pattern], rounds: Int) {
  require others.size > 0
  decreases max(length, 0)
  claim cost_of_hits(voice, length, rotation, others, rounds)
    == cost_of_hits(voice, length, rotation, others[..others.size - 1], rounds)
      + cost_of_hits(voice, length, rotation, [others[others.size - 1]], rounds)

  if length > 0 { costs_join(voice, length - 1, rotation, others, rounds) }
}

proof fn costs_add_up(
  voice: Pattern,
  rotation: Int,
  rotated: Pattern,
  others: [Pattern],
  span: Int,
) {
  require rotation >= 0, rotated.is_rotation_of(voice, rotation)
  require line_up_after(others, span), span % voice.cells.size == 0
  decreases others.size
  claim clashes_with(rotated, others, span)
    == cost_of_hits(voice, voice.cells.size, rotation, others, span / voice.cells.size)

  rounds = span / voice.cells.size
  if others.last() is some(last) {
    costs_add_up(voice, rotation, rotated, others[..others.size - 1], span)
    costs_join(voice, voice.cells.size, rotation, others, rounds)
    clashes_are_overlap(voice, rotation, rotated, last, span)
    overlap_slides(voice, rotation, last, rotation, span)
    overlap_is_cost(voice, rotation, last, rounds)
  }
}

// The clashes among some voices are those of any one of them, plus those among the rest.
proof fn one_voice_and_the_rest(voices: [Pattern], index: Int, span: Int) {
  require 0 <= index < voices.size
  decreases voices.size
  claim clashes_among(voices, span)
    == clashes_with(voices[index], voices[..index] + voices[index + 1..], span)
      + clashes_among(voices[..index] + voices[index + 1..], span)

  rest = voices[..index] + voices[index + 1..]
  earlier = voices[..voices.size - 1]
  last = voices[voices.size - 1]
  if index < voices.size - 1 {
    one_voice_and_the_rest(earlier, index, span)
    middle = earlier[..index] + earlier[index + 1..]
    prove rest == middle + [last] and rest[..rest.size - 1] == middle
    prove clashes_between(last, voices[index], span) == clashes_between(voices[index], last, span)
    prove earlier == earlier[..index] + [voices[index]] + earlier[index + 1..]
    prove clashes_with(last, earlier, span)
      == clashes_with(last, middle, span) + clashes_between(last, voices[index], span)
  }
}

proof fn order_keeps_clashes(ordered: [Pattern], voices: [Pattern], span: Int) {
  require is_permutation(ordered, voices)
  decreases ordered.size
  claim clashes_among(ordered, span) == clashes_among(voices, span)

  if ordered.last() is some(last) {
    index = voices.find_where(voice => identical(voice, last)) else 0
    earlier = ordered[..ordered.size - 1]
    rest = voices[..index] + voices[index + 1..]
    order_keeps_clashes(earlier, rest, span)
    one_voice_and_the_rest(voices, index, span)
  }
}
