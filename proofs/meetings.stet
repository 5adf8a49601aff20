// Shows that how often a step meets another voice can be counted in one pass over that voice.

part of evenbeats

// How often a hit on `step` meets the other voice, if it comes round every `stride` steps.
spec fn meetings(other: Pattern, step: Int, stride: Int, laps: Int) -> Int {
  decreases max(laps, 0)
  claim 0 <= result <= max(laps, 0)

  if laps <= 0 { return 0 }
  meetings(other, step, stride, laps - 1) + Int(other.sounds(step + (laps - 1) * stride))
}

proof fn repeats_after(pattern: Pattern, step: Int, span: Int) {
  require span >= 0, span % pattern.cells.size == 0
  claim pattern.sounds(step + span) == pattern.sounds(step)
}

proof fn meetings_join(other: Pattern, step: Int, stride: Int, first: Int, second: Int) {
  require first >= 0, second >= 0
  decreases second
  claim meetings(other, step, stride, first + second)
    == meetings(other, step, stride, first) + meetings(other, step + first * stride, stride, second)

  if second > 0 { meetings_join(other, step, stride, first, second - 1) }
}

proof fn meetings_repeat(other: Pattern, step: Int, stride: Int, laps: Int, cycles: Int) {
  decreases max(laps, 0)
  claim meetings(other, step + cycles * other.cells.size, stride, laps)
    == meetings(other, step, stride, laps)

  if laps > 0 { meetings_repeat(other, step, stride, laps - 1, cycles) }
}

proof fn meets_itself_each_lap(voice: Pattern, step: Int, laps: Int) {
  require 0 <= step < voice.cells.size, laps >= 0
  decreases laps
  claim meetings(voice, step, voice.cells.size, laps) == if voice.cells[step] { laps } else { 0 }

  if laps > 0 { meets_itself_each_lap(voice, step, laps - 1) }
}

// If the laps end with the two voices lined up, it doesn't matter which lap comes first.
proof fn meetings_slide(other: Pattern, step: Int, stride: Int, laps: Int, skipped: Int) {
  require stride > 0, laps > 0, stride * laps % other.cells.size == 0
  decreases max(skipped, -skipped)
  claim meetings(other, step + skipped * stride, stride, laps)
    == meetings(other, step, stride, laps)

  if skipped != 0 {
    meetings_slide(other, step, stride, laps, if skipped > 0 { skipped - 1 } else { skipped + 1 })
    from = step + (if skipped > 0 { skipped - 1 } else { skipped }) * stride
    meetings_join(other, from, stride, 1, laps)
    repeats_after(other, from, stride * laps)
  }
}

proof fn meetings_scale(other: Pattern, step: Int, stride: Int, laps: Int, repeats: Int) {
  require stride > 0, laps > 0, stride * laps % other.cells.size == 0, repeats >= 0
  decreases repeats
  claim meetings(other, step, stride, repeats * laps)
    == repeats * meetings(other, step, stride, laps)

  if repeats > 0 {
    meetings_scale(other, step, stride, laps, repeats - 1)
    meetings_join(other, step, stride, (repeats - 1) * laps, laps)
    meetings_slide(other, step, stride, laps, (repeats - 1) * laps)
  }
}

// Steps that are a multiple of `common` apart meet the other voice equally often.
proof fn meetings_shift(other: Pattern, step: Int, stride: Int, common: Int, shifts: Int) {
  require is_gcd(stride, other.cells.size, common)

  spec laps = other.cells.size / common
  claim meetings(other, step + shifts * common, stride, laps) == meetings(other, step, stride, laps)

  gcd_is_a_mix(stride, other.cells.size, common)
  mix = gcd_mix(stride, other.cells.size, common)
  skipped = shifts * mix.first
  cycles = shifts * mix.second
  prove shifts * common == skipped * stride + cycles * other.cells.size
  meetings_slide(other, step, stride, laps, skipped)
  meetings_repeat(other, step + skipped * stride, stride, laps, cycles)
}

// The meetings of `rows` steps that are `apart` from each other.
spec fn grid(other: Pattern, step: Int, apart: Int, rows: Int, stride: Int, laps: Int) -> Int {
  decreases max(rows, 0)

  if rows <= 0 { return 0 }
  grid(other, step, apart, rows - 1, stride, laps)
    + meetings(other, step + (rows - 1) * apart, stride, laps)
}

proof fn grid_gains_a_lap(
  other: Pattern,
  step: Int,
  apart: Int,
  rows: Int,
  stride: Int,
  laps: Int,
) {
  require rows >= 0, laps >= 0
  decreases rows
  claim grid(other, step, apart, rows, stride, 0) == 0
  claim grid(other, step, apart, rows, stride, laps + 1)
    == grid(other, step, apart, rows, stride, laps)
      + meetings(other, step + laps * stride, apart, rows)

  if rows > 0 { grid_gains_a_lap(other, step, apart, rows - 1, stride, laps) }
}

proof fn grid_turns(other: Pattern, step: Int, apart: Int, rows: Int, stride: Int, laps: Int) {
  require rows >= 0, laps >= 0
  decreases laps
  claim grid(other, step, apart, rows, stride, laps) == grid(other, step, stride, laps, apart, rows)

  grid_gains_a_lap(other, step, apart, rows, stride, max(laps - 1, 0))
  if laps > 0 { grid_turns(other, step, apart, rows, stride, laps - 1) }
}

proof fn rows_are_alike(
  other: Pattern,
  step: Int,
  apart: Int,
  rows: Int,
  stride: Int,
  common: Int,
) {
  require is_gcd(stride, other.cells.size, common), apart > 0, apart % common == 0, rows >= 0
  decreases rows

  spec laps = other.cells.size / common
  claim grid(other, step, apart, rows, stride, laps) == rows * meetings(other, step, stride, laps)

  if rows > 0 {
    rows_are_alike(other, step, apart, rows - 1, stride, common)
    meetings_shift(other, step, stride, common, (rows - 1) * (apart / common))
  }
}

// The cells that a step meets can be counted in their own order. A grid whose rows are `common`
// apart has that many meetings in each row, and the cells in order in each column.
proof fn meetings_go_in_order(other: Pattern, step: Int, stride: Int, common: Int) {
  require is_gcd(stride, other.cells.size, common)

  spec laps = other.cells.size / common
  claim meetings(other, step, stride, laps) == meetings(other, step, common, laps)

  rows_are_alike(other, step, common, laps, stride, common)
  rows_are_alike(other, step, stride, laps, common, common)
  grid_turns(other, step, common, laps, stride, laps)
}

// This is the shortcut that `step_costs` takes.
proof fn meetings_fold(other: Pattern, step: Int, stride: Int, span: Int, common: Int) {
  require is_gcd(stride, other.cells.size, common), step >= 0
  require span > 0, span % stride == 0, span % other.cells.size == 0
  claim other.cells.size / common > 0
  claim meetings(other, step, stride, span / stride)
    == meetings(other, step % common, common, other.cells.size / common)
      * (span / stride / (other.cells.size / common))

  laps = other.cells.size / common
  common_multiple_is_multiple(span, stride, other.cells.size, common)
  meetings_scale(other, step, stride, laps, span / stride / laps)
  meetings_shift(other, step % common, stride, common, step / common)
  meetings_go_in_order(other, step % common, stride, common)
}
