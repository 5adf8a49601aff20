// Finds the steps on which a new voice would stay clear of other voices, of any lengths.

part of evenbeats

// Returns a pattern of this many steps, with a hit on each one that's free. The time depends on the
// voices' own lengths, and not on their shared cycle or the clearance.
fn free_steps(steps: Int, others: [Pattern], clearance: Int) -> Pattern {
  var cells = List.filled(steps, true)
  for other in others {
    // As it repeats, a step meets each of the other's that's a multiple of `common` away.
    common = steps.gcd(other.steps())
    taken = other.widened(clearance).folded(common)
    cells = List.filled_by(steps, step => cells[step] and not taken.is_hit(step))
  }

  Pattern { cells }
}

// Spreads each hit over the `clearance` steps before it and after it.
fn Pattern.widened(self, clearance: Int) -> Pattern {
  reach = min(clearance, @steps())  // A hit that reaches a whole cycle already covers every step.
  var cells = List<Bool>(), last_hit = -reach - 1
  for ahead in -reach..@steps() + reach {
    if @is_hit(ahead) { last_hit = ahead }
    step = ahead - reach
    if step >= 0 { cells.push(last_hit >= step - reach) }
  }

  Pattern { cells }
}

// Cuts the cycle into pieces of this many steps, and returns the hits of all of them together.
fn Pattern.folded(self, steps: Int) -> Pattern {
  var cells = List.filled(steps, false)
  for step, is_hit in @cells {
    if is_hit { cells[step % steps] = true }
  }

  Pattern { cells }
}
