// Spreads hits over a cycle as evenly as whole steps allow.
//
// Steps count from 0, and a cycle repeats forever in both directions, so every Int is a step. A
// positive rotation moves hits later.

pub module

part rhythm, pattern, accents, interlock, clashes, rotations, recognition
part placing, landing, lists, ranking, choices, clearance, anchors, basic, drift, routes
part proofs/cycles
part proofs/rhythm
part proofs/pattern
part proofs/multiples
part proofs/meetings
part proofs/clashes
part proofs/rotations
part proofs/recognition
part proofs/runs
part proofs/bounds
part proofs/clearance
part proofs/drift
part proofs/routes
part proofs/halving
part proofs/choices
part proofs/tours
part proofs/anchors
part proofs/basic
part proofs/placing
part proofs/landing

// Why a request was refused.
pub type Problem =
  | no_steps
  | does_not_fit(Overfill)
  | unknown_symbol(Int)  // This holds the step that it's on.
  | different_lengths
  | past_last_step
  | cycle_too_long
  | too_many_clashes
  | negative_clearance

// A number of hits that's negative, or more than the steps that were open to them.
pub data Overfill { hits: Int, room: Int }

Problem is Shown {
  fn text(self) -> Text {
    match self {
      :no_steps => "a cycle needs at least one step"
      :does_not_fit(asked) => "expected 0 to {asked.room} hits, but got {asked.hits}"
      :unknown_symbol(step) => "step {step} is neither a hit (x) nor a rest (.)"
      :different_lengths => "only patterns of the same length can be merged"
      :past_last_step => "the next hit is after the last step that an Int can hold"
      :cycle_too_long => "these voices take more steps to line up than an Int can hold"
      :too_many_clashes => "these voices have more clashes than an Int can hold"
      :negative_clearance => "a clearance can't be negative"
    }
  }
}

fn check_fit(hits: Int, room: Int) fails Problem {
  if hits < 0 or hits > room { fail :does_not_fit(Overfill { hits, room }) }
}

fn step_after(from: Int, wait: Int) -> Int fails Problem {
  from.checked_add(wait) else fail :past_last_step
}
