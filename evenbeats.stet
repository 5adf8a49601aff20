// Spreads hits over a cycle as evenly as whole steps allow.
//
// Steps count from 0, and a cycle repeats forever in both directions, so every Int is a step. A
// positive rotation moves hits later.

pub module

part rhythm, pattern, accents, interlock, clashes, rotations, recognition

// Placing's calls, the terms that their claims use, and then the search that's behind them.
part placing, landing, lists
part ranking
part clearance, anchors, basic, drift, routes, choices

// A part's proofs are in the file of the same name. Any others on its line have more of them.
part proofs/rhythm
part proofs/pattern
part proofs/clashes, proofs/meetings, proofs/bounds
part proofs/rotations
part proofs/recognition, proofs/runs
part proofs/placing
part proofs/landing
part proofs/clearance
part proofs/anchors, proofs/tours
part proofs/basic
part proofs/drift
part proofs/routes, proofs/halving
part proofs/choices

// The arithmetic that those share.
part proofs/cycles, proofs/multiples

// Why a request was refused.
pub type Problem =
  | no_steps
  | does_not_fit(Overfill)
  | unknown_symbol(Int)  // This holds the step that it's on.
  | different_lengths
  | past_last_step
  | cycle_too_long
  | too_many_clashes
  | negative_clearance

// A number of hits that's negative, or more than the steps that were open to them.
pub data Overfill { hits: Int, room: Int }

Problem is Shown {
  fn text(self) -> Text {
    match self {
      :no_steps => "a cycle needs at least one step"
      :does_not_fit(asked) => "expected 0 to {asked.room} hits, but got {asked.hits}"
      :unknown_symbol(step) => "step {step} is neither a hit (x) nor a rest (.)"
      :different_lengths => "only patterns of the same length can be merged"
      :past_last_step => "the next hit is after the last step that an Int can hold"
      :cycle_too_long => "these voices take more steps to line up than an Int can hold"
      :too_many_clashes => "these voices have more clashes than an Int can hold"
      :negative_clearance => "a clearance can't be negative"
    }
  }
}

fn check_fit(hits: Int, room: Int) fails Problem {
  if hits < 0 or hits > room { fail :does_not_fit(Overfill { hits, room }) }
}

fn step_after(from: Int, wait: Int) -> Int fails Problem {
  from.checked_add(wait) else fail :past_last_step
}
