// Accents, which are spread over a pattern's hits as hits are spread over steps.

part of evenbeats

// Picks `count` of the hits, as evenly as possible, and returns them as a pattern of the same
// length. The rotation counts hits, so 1 moves each accent to the next hit. To nest accents, call
// this on its own result.
pub fn Pattern.accents(self, count: Int, rotation: Int = 0) -> Pattern fails Problem {
  claim succeeds == (0 <= count <= @hits())
  claim if fails {
    fails :does_not_fit(asked) and asked.hits == count and asked.room == @hits()
  }

  claim if succeeds { result.hits() == count and result.is_within(self) }

  // With the rests left out, the accents are a basic rhythm.
  claim if succeeds and Rhythm.new(count, @hits(), rotation) returns rhythm {
    result.follows(rhythm, self)
  }

  claim never panics

  check_fit(count, @hits())
  if @hits() == 0 { return self }  // There's nothing to pick, and no rhythm has 0 steps.

  rhythm = Rhythm(count, @hits(), rotation)
  var cells = List<Bool>(), hits_seen = 0
  for at, is_hit in @cells {
    invariant cells.size == at and hits_seen == @cells[..at].count(cell => cell)
    invariant cells.count(cell => cell) == rhythm.hits_in(0, hits_seen)
    invariant every done in 0..at {
      cells[done] == (@cells[done] and rhythm.sounds(@cells[..done].count(cell => cell)))
    }

    cells.push(is_hit and rhythm.is_hit(hits_seen))
    if is_hit { hits_seen += 1 }
  }

  proof cycle_has_its_hits(rhythm, 0)
  Pattern { cells }
}

// Returns a level for each step, which is 0 for a rest, 1 for a plain hit, and one more for each
// accent on it. The first count is of accents among the hits, the second is of stronger accents
// among those, and so on.
pub fn Pattern.accent_levels(self, counts: [Int]) -> List<Int> fails Problem {
  claim succeeds == every depth, count in counts {
    0 <= count <= if depth == 0 { @hits() } else { counts[depth - 1] }
  }

  // A refusal gives a count that doesn't fit, and the size of the layer before it.
  claim if fails {
    fails :does_not_fit(asked)
      and not (0 <= asked.hits <= asked.room)
      and any depth, count in counts {
        asked.hits == count and asked.room == if depth == 0 { @hits() } else { counts[depth - 1] }
      }
  }

  claim if succeeds {
    result.size == @steps() and every at in 0..@steps() { (result[at] > 0) == @cells[at] }
  }

  claim if succeeds {
    every depth, count in counts { steps_above(result, depth + 1) == count }
  }

  // Each layer is what `accents` gives, unrotated, on the layer before.
  claim if succeeds {
    every depth, count in counts {
      layer_above(result, depth).accents(count) returns picked
        and layer_above(result, depth + 1) == picked
    }
  }

  claim never panics

  var levels = @cells.map(cell => Int(cell)), strongest = self
  for depth, count in counts {
    invariant levels.size == @steps() and strongest.steps() == @steps()

    invariant every at in 0..@steps() {
      0 <= levels[at] <= depth + 1
        and (levels[at] > 0) == @cells[at]
        and (levels[at] == depth + 1) == strongest.cells[at]
    }

    invariant every done in 0..depth {
      layer_above(levels, done).accents(counts[done]) returns picked
        and layer_above(levels, done + 1) == picked
    }

    prove strongest == layer_above(levels, depth)
    strongest = strongest.accents(count)
    raised = List.filled_by(levels.size, at => levels[at] + Int(strongest.cells[at]))

    prove every done in 0..=depth { layer_above(raised, done) == layer_above(levels, done) }
    levels = raised
  }

  levels
}

// The two are equally long, and each of this pattern's hits is on one of `outer`'s.
pub spec fn Pattern.is_within(self, outer: Pattern) -> Bool {
  @cells.size == outer.cells.size and every at in 0..@cells.size {
    if @cells[at] { outer.cells[at] }
  }
}

// This pattern has the nth of `outer`'s hits exactly if the rhythm has a hit on step n.
pub spec fn Pattern.follows(self, rhythm: Rhythm, outer: Pattern) -> Bool {
  @cells.size == outer.cells.size and every at in 0..@cells.size {
    @cells[at] == (outer.cells[at] and rhythm.sounds(outer.cells[..at].count(cell => cell)))
  }
}

pub spec fn steps_above(levels: [Int], floor: Int) -> Int { levels.count(level => level > floor) }

// The steps whose level is above `floor`. Above 0 are the hits, and above 1 the first accents.
pub spec fn layer_above(levels: [Int], floor: Int) -> Pattern {
  require 1 <= levels.size <= max_steps

  Pattern { cells: levels.map(level => level > floor) }
}
