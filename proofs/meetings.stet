// Shows that how often a step meets another voice can be counted in one pass over that voice.

part of evenbeats

// How often a hit on `step` meets the other voice, if it comes round every `stride` steps.
spec fn meetings(other: Pattern, step: Int, stride: Int, rounds: Int) -> Int {
  decreases max(rounds, 0)
  claim 0 <= result <= max(rounds, 0)

  if rounds <= 0 { return 0 }
  meetings(other, step, stride, rounds - 1) + Int(other.sounds(step + (rounds - 1) * stride))
}

proof fn repeats_after(pattern: Pattern, step: Int, span: Int) {
  require span >= 0, span % pattern.cells.size == 0
  claim pattern.sounds(step + span) == pattern.sounds(step)
}

proof fn meetings_join(other: Pattern, step: Int, stride: Int, first: Int, second: Int) {
  require first >= 0, second >= 0
  decreases second
  claim meetings(other, step, stride, first + second)
    == meetings(other, step, stride, first) + meetings(other, step + first * stride, stride, second)

  if second > 0 { meetings_join(other, step, stride, first, second - 1) }
}

proof fn meetings_repeat(other: Pattern, step: Int, stride: Int, rounds: Int, cycles: Int) {
  decreases max(rounds, 0)
  claim meetings(other, step + cycles * other.cells.size, stride, rounds)
    == meetings(other, step, stride, rounds)

  if rounds > 0 { meetings_repeat(other, step, stride, rounds - 1, cycles) }
}

proof fn meets_itself_each_round(voice: Pattern, step: Int, rounds: Int) {
  require 0 <= step < voice.cells.size, rounds >= 0
  decreases rounds
  claim meetings(voice, step, voice.cells.size, rounds)
    == if voice.cells[step] { rounds } else { 0 }

  if rounds > 0 { meets_itself_each_round(voice, step, rounds - 1) }
}

// If the rounds end with the two voices lined up, it doesn't matter which round comes first.
proof fn meetings_slide(other: Pattern, step: Int, stride: Int, rounds: Int, skipped: Int) {
  require stride > 0, rounds > 0, stride * rounds % other.cells.size == 0
  decreases max(skipped, -skipped)
  claim meetings(other, step + skipped * stride, stride, rounds)
    == meetings(other, step, stride, rounds)

  if skipped != 0 {
    meetings_slide(other, step, stride, rounds, if skipped > 0 { skipped - 1 } else { skipped + 1 })
    from = step + (if skipped > 0 { skipped - 1 } else { skipped }) * stride
    meetings_join(other, from, stride, 1, rounds)
    repeats_after(other, from, stride * rounds)
  }
}

proof fn meetings_scale(other: Pattern, step: Int, stride: Int, rounds: Int, repeats: Int) {
  require stride > 0, rounds > 0, stride * rounds % other.cells.size == 0, repeats >= 0
  decreases repeats
  claim meetings(other, step, stride, repeats * rounds)
    == repeats * meetings(other, step, stride, rounds)

  if repeats > 0 {
    meetings_scale(other, step, stride, rounds, repeats - 1)
    meetings_join(other, step, stride, (repeats - 1) * rounds, rounds)
    meetings_slide(other, step, stride, rounds, (repeats - 1) * rounds)
  }
}

// Steps that are a multiple of `common` apart meet the other voice equally often.
proof fn meetings_shift(other: Pattern, step: Int, stride: Int, common: Int, shifts: Int) {
  require is_gcd(stride, other.cells.size, common)

  spec rounds = other.cells.size / common
  claim meetings(other, step + shifts * common, stride, rounds)
    == meetings(other, step, stride, rounds)

  gcd_is_a_mix(stride, other.cells.size, common)
  mix = gcd_mix(stride, other.cells.size, common)
  skipped = shifts * mix.first
  cycles = shifts * mix.second
  prove shifts * common == skipped * stride + cycles * other.cells.size
  meetings_slide(other, step, stride, rounds, skipped)
  meetings_repeat(other, step + skipped * stride, stride, rounds, cycles)
}

// The meetings of `rows` steps that are `apart` from each other.
spec fn grid(other: Pattern, step: Int, apart: Int, rows: Int, stride: Int, rounds: Int) -> Int {
  decreases max(rows, 0)

  if rows <= 0 { return 0 }
  grid(other, step, apart, rows - 1, stride, rounds)
    + meetings(other, step + (rows - 1) * apart, stride, rounds)
}

proof fn grid_gains_a_round(
  other: Pattern,
  step: Int,
  apart: Int,
  rows: Int,
  stride: Int,
  rounds: Int,
) {
  require rows >= 0, rounds >= 0
  decreases rows
  claim grid(other, step, apart, rows, stride, 0) == 0
  claim grid(other, step, apart, rows, stride, rounds + 1)
    == grid(other, step, apart, rows, stride, rounds)
      + meetings(other, step + rounds * stride, apart, rows)

  if rows > 0 {
    grid_gains_a_round(other, step, apart, rows - 1, stride, rounds)
  }
}

proof fn grid_turns(other: Pattern, step: Int, apart: Int, rows: Int, stride: Int, rounds: Int) {
  require rows >= 0, rounds >= 0
  decreases rounds
  claim grid(other, step, apart, rows, stride, rounds)
    == grid(other, step, stride, rounds, apart, rows)

  grid_gains_a_round(other, step, apart, rows, stride, max(rounds - 1, 0))
  if rounds > 0 { grid_turns(other, step, apart, rows, stride, rounds - 1) }
}

proof fn rows_are_alike(
  other: Pattern,
  step: Int,
  apart: Int,
  rows: Int,
  stride: Int,
  common: Int,
) {
  require is_gcd(stride, other.cells.size, common), apart > 0, apart % common == 0, rows >= 0
  decreases rows

  spec rounds = other.cells.size / common
  claim grid(other, step, apart, rows, stride, rounds)
    == rows * meetings(other, step, stride, rounds)

  if rows > 0 {
    rows_are_alike(other, step, apart, rows - 1, stride, common)
    meetings_shift(other, step, stride, common, (rows - 1) * (apart / common))
  }
}

// The cells that a step meets can be counted in their own order. A grid whose rows are `common`
// apart has that many meetings in each row, and the cells in order in each column.
proof fn meetings_go_in_order(other: Pattern, step: Int, stride: Int, common: Int) {
  require is_gcd(stride, other.cells.size, common)

  spec rounds = other.cells.size / common
  claim meetings(other, step, stride, rounds) == meetings(other, step, common, rounds)

  rows_are_alike(other, step, common, rounds, stride, common)
  rows_are_alike(other, step, stride, rounds, common, common)
  grid_turns(other, step, common, rounds, stride, rounds)
}

// This is the shortcut that `step_costs` takes.
proof fn meetings_fold(other: Pattern, step: Int, stride: Int, span: Int, common: Int) {
  require is_gcd(stride, other.cells.size, common), step >= 0
  require span > 0, span % stride == 0, span % other.cells.size == 0
  claim other.cells.size / common > 0
  claim meetings(other, step, stride, span / stride)
    == meetings(other, step % common, common, other.cells.size / common)
      * (span / stride / (other.cells.size / common))

  rounds = other.cells.size / common
  common_multiple_is_multiple(span, stride, other.cells.size, common)
  meetings_scale(other, step, stride, rounds, span / stride / rounds)
  meetings_shift(other, step % common, stride, common, step / common)
  meetings_go_in_order(other, step % common, stride, common)
}
