// The inputs that both placing and landing are compared with the model on.

import ./model { Wanted }

pub const longer_cycles: List<Int> = [12, 14, 15, 16, 18, 20, 24]

// Ties are rare at random, and runs of taken steps make many. Returns voices that each have one
// run, and leave up to ten of these steps free.
pub fn runs_in(steps: Int) -> List<List<Bool>> {
  var runs = List<List<Bool>>()
  for bar in [steps, steps / 2] {
    for open in 3..=min(bar - 1, 10 * bar / steps) {
      runs.push(List.filled_by(bar, step => step >= open))
    }
  }

  runs
}

// Returns a cycle of 1 to 256 steps, in which only the picked ones are free.
pub fn long_cycle(length: u8, picks: [u8]) -> List<Bool> {
  var free = List.filled(Int(length) + 1, false)
  for pick in picks { free[pick % free.size] = true }
  free
}

pub type Few = Int where 0 <= it <= 3

// A voice for a list, which is short enough that every choice can be tried.
pub fn small_voice(hits: Few, size: Few, landing: Int? = none) -> Wanted {
  Wanted { hits, steps: [4, 8, 12, 16][size], landing }
}
