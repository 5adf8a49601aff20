// Finds the steps on which a new voice would stay clear of other voices, of any lengths.

part of evenbeats

// Returns a pattern with a hit on each free step of a voice that has this many. It's only as long
// as they take to repeat, so neither its time nor its memory depends on how long the voice is.
fn free_steps(steps: Int, others: [Pattern], clearance: Int) -> Pattern {
  proved require steps > 0 and clearance >= 0
  claim steps % result.cells.size == 0
  claim every step: Int {
    result.sounds(step) == is_free(step, steps, others, clearance)
  }

  // A request is checked against this, so it's never longer than the others' shared cycle.
  claim every span: Int {
    if line_up_after(others, span) { result.cells.size <= span }
  }

  taken = taken_steps(steps, others, clearance)
  period = shared_cycle(taken) catch _ { never }  // They line up after `steps`, if not before.
  cells = List.filled_by(period, step => not taken.any(each => each.is_hit(step)))
  one_repeat = Pattern { cells }
  prove every step: Int { one_repeat.sounds(step) == is_clear_of(taken, step) } by {
    clear_steps_repeat(taken, step, period)
  }

  one_repeat
}

// Returns patterns that between them have a hit on each step that isn't free. No two are equally
// long, so there are few of them, however many other voices there are.
fn taken_steps(steps: Int, others: [Pattern], clearance: Int) -> List<Pattern> {
  proved require steps > 0 and clearance >= 0
  claim line_up_after(result, steps)
  claim every span: Int {
    if line_up_after(others, span) { line_up_after(result, span) }
  }

  claim every step: Int {
    is_clear_of(result, step) == is_free(step, steps, others, clearance)
  }

  var all = List<Pattern>()
  for other in others {
    // As it repeats, a step meets each of the other's that's a multiple of `common` away.
    common = steps.gcd(other.steps())
    wide = other.widened(clearance)
    taken = wide.folded(common)
    prove every step: Int {
      taken.sounds(step) == not misses(other, step, steps, clearance)
    } by {
      folding_finds_meetings(other, wide, taken, step, steps, clearance)
    }

    merge_in(edit all, taken)
  }

  all
}

// Merges the pattern with the one in the list that's as long, or else adds it to the list.
fn merge_in(edit patterns: List<Pattern>, take pattern: Pattern) {
  claim every step: Int {
    is_clear_of(patterns, step) == (is_clear_of(old patterns, step) and not pattern.sounds(step))
  }

  claim every span: Int {
    if line_up_after(old patterns, span) and span % pattern.cells.size == 0 {
      line_up_after(patterns, span)
    }
  }

  if patterns.find_where(each => each.steps() == pattern.steps()) is some(at) {
    patterns[at] = patterns[at].merged(pattern) catch _ { never }
  } else {
    patterns.push(pattern)
  }
}

// Writes out the cycle again and again, for this many steps.
fn Pattern.repeated_to(self, steps: Int) -> Pattern {
  proved require steps > 0
  claim result.cells.size == steps and every step, cell in result.cells { cell == @sounds(step) }

  Pattern { cells: List.filled_by(steps, step => @is_hit(step)) }
}

// Spreads each hit over the `clearance` steps before it and after it.
fn Pattern.widened(self, clearance: Int) -> Pattern {
  proved require clearance >= 0
  claim result.is_widening_of(self, clearance)

  reach = min(clearance, @steps())  // A hit that reaches a whole cycle already covers every step.
  var cells = List<Bool>(), last_hit = -reach - 1
  for ahead in -reach..@steps() + reach {
    invariant cells.size == max(ahead - reach, 0)
    invariant last_hit < ahead and (last_hit == -reach - 1 or @sounds(last_hit))
    invariant last_hit >= -reach - 1 and every later in last_hit + 1..ahead { not @sounds(later) }

    if @is_hit(ahead) { last_hit = ahead }
    step = ahead - reach
    if step >= 0 { cells.push(last_hit >= step - reach) }
  }

  prove every step, cell in cells { cell == @comes_near(step, clearance) } by {
    one_cycle_is_far_enough(self, step, clearance)
  }

  Pattern { cells }
}

// Cuts the cycle into pieces of this many steps, and returns the hits of all of them together.
fn Pattern.folded(self, steps: Int) -> Pattern {
  proved require steps > 0
  claim result.cells.size == steps and result.is_folding_of(self)

  var cells = List.filled(steps, false)
  for step, is_hit in @cells {
    if is_hit { cells[step % steps] = true }
  }

  Pattern { cells }
}

// This step of a voice with so many steps is never within the clearance of another voice's hit.
pub spec fn is_free(step: Int, steps: Int, others: [Pattern], clearance: Int) -> Bool {
  every other in others { misses(other, step, steps, clearance) }
}

pub spec fn misses(other: Pattern, step: Int, steps: Int, clearance: Int) -> Bool {
  every repeat: Int { not other.comes_near(step + repeat * steps, clearance) }
}

// There's a hit on this step, or no more than `clearance` steps before or after it.
pub spec fn Pattern.comes_near(self, step: Int, clearance: Int) -> Bool {
  any near in step - clearance..=step + clearance { @sounds(near) }
}
