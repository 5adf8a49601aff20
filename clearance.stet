// Finds the steps on which a new voice would stay clear of other voices, of any lengths.

part of evenbeats

// Returns a pattern of this many steps, with a hit on each one that's free. The time depends on the
// voices' own lengths, and not on their shared cycle or the clearance.
fn free_steps(steps: Int, others: [Pattern], clearance: Int) -> Pattern {
  proved require steps > 0 and clearance >= 0
  claim result.cells.size == steps
  claim every step in 0..steps {
    result.cells[step] == is_free(step, steps, others, clearance)
  }

  // A request is checked against this, so it's never longer than the others' shared cycle.
  claim every span: Int {
    if line_up_after(others, span) { result.cells.size <= span }
  }

  var cells = List.filled(steps, true)
  for other in others {
    // As it repeats, a step meets each of the other's that's a multiple of `common` away.
    common = steps.gcd(other.steps())
    wide = other.widened(clearance)
    taken = wide.folded(common)
    prove every step in 0..steps {
      taken.sounds(step) == not misses(other, step, steps, clearance)
    } by {
      folding_finds_meetings(other, wide, taken, step, steps, clearance)
    }

    cells = List.filled_by(steps, step => cells[step] and not taken.is_hit(step))
  }

  Pattern { cells }
}

// Spreads each hit over the `clearance` steps before it and after it.
fn Pattern.widened(self, clearance: Int) -> Pattern {
  proved require clearance >= 0
  claim result.is_widening_of(self, clearance)

  reach = min(clearance, @steps())  // A hit that reaches a whole cycle already covers every step.
  var cells = List<Bool>(), last_hit = -reach - 1
  for ahead in -reach..@steps() + reach {
    invariant cells.size == max(ahead - reach, 0)
    invariant last_hit < ahead and (last_hit == -reach - 1 or @sounds(last_hit))
    invariant last_hit >= -reach - 1 and every later in last_hit + 1..ahead { not @sounds(later) }

    if @is_hit(ahead) { last_hit = ahead }
    step = ahead - reach
    if step >= 0 { cells.push(last_hit >= step - reach) }
  }

  prove every step, cell in cells { cell == @comes_near(step, clearance) } by {
    one_cycle_is_far_enough(self, step, clearance)
  }

  Pattern { cells }
}

// Cuts the cycle into pieces of this many steps, and returns the hits of all of them together.
fn Pattern.folded(self, steps: Int) -> Pattern {
  proved require steps > 0
  claim result.cells.size == steps and result.is_folding_of(self)

  var cells = List.filled(steps, false)
  for step, is_hit in @cells {
    if is_hit { cells[step % steps] = true }
  }

  Pattern { cells }
}

// This step of a voice with so many steps is never within the clearance of another voice's hit.
pub spec fn is_free(step: Int, steps: Int, others: [Pattern], clearance: Int) -> Bool {
  every other in others { misses(other, step, steps, clearance) }
}

pub spec fn misses(other: Pattern, step: Int, steps: Int, clearance: Int) -> Bool {
  every repeat: Int { not other.comes_near(step + repeat * steps, clearance) }
}

// There's a hit on this step, or no more than `clearance` steps before or after it.
pub spec fn Pattern.comes_near(self, step: Int, clearance: Int) -> Bool {
  any near in step - clearance..=step + clearance { @sounds(near) }
}
