// Patterns, which have a cell for each step and so can hold any cycle, even or not.

part of evenbeats

// One cycle of hits and rests. A cell is true if its step is a hit.
pub type Pattern { pub readonly cells: List<Bool> } where cells.size >= 1

// The most items that a list can hold, and so the most steps of a pattern. Nothing is refused for
// this. A proof's numbers and lists have no limit, so it has to be told that they fit in code's.
// This is `Size.max_items()`, which isn't called for the reason that's given at `hit_count`.
const max_steps = 1 << 48

// Neither a drift nor a sum of squared distances can be more than this, so both fit in an i128.
const max_steps_squared = i128(max_steps) * max_steps

pub fn Pattern.new(take cells: List<Bool>) -> Pattern fails Problem {
  claim succeeds == (cells.size > 0)
  claim succeeds or fails :no_steps
  claim if succeeds { result.cells == cells }
  claim never panics

  if cells.is_empty() { fail :no_steps }
  Pattern { cells }
}

// Reads a pattern such as "x..x..x.". A hit is x, X or 1, and a rest is a dot, a dash or 0.
pub fn Pattern.parse(text: Str) -> Pattern fails Problem {
  claim succeeds
    == (text.size > 0 and text.bytes.all(byte => marks_a_hit(byte) or marks_a_rest(byte)))
  claim if succeeds { result.cells == text.bytes.map(byte => marks_a_hit(byte)) }
  claim if text.size == 0 { fails :no_steps }

  // A refusal points to the first symbol that's unknown.
  claim if text.size > 0 and fails {
    fails :unknown_symbol(step)
      and text.bytes.find_where(byte => not marks_a_hit(byte) and not marks_a_rest(byte)) == step
  }

  claim never panics

  var cells = List<Bool>()
  for symbol in text.chars {
    invariant cells.size <= text.size and _rest.bytes == text.bytes[cells.size..]
    invariant every at, cell in cells {
      if cell { marks_a_hit(text[at]) } else { marks_a_rest(text[at]) }
    }

    match symbol {
      'x' | 'X' | '1' => cells.push(true)
      '.' | '-' | '0' => cells.push(false)
      // This includes a space, which some people write for a rest and others between bars.
      else => fail :unknown_symbol(cells.size)
    }
  }

  Pattern(cells)
}

pub spec fn marks_a_hit(byte: u8) -> Bool { byte is 'x' | 'X' | '1' }

pub spec fn marks_a_rest(byte: u8) -> Bool { byte is '.' | '-' | '0' }

Pattern is Shown {
  fn text(self) -> Text {
    claim result.size == @cells.size and every at, cell in @cells {
      result[at] == if cell { 'x' } else { '.' }
    }

    claim never panics

    var text = ""
    for cell in @cells {
      text.push(if cell { 'x' } else { '.' })
    }

    text
  }
}

pub proof fn pattern_reads_back(pattern: Pattern) { claim Pattern.parse(pattern.text()) == pattern }

// Writes out one cycle of the rhythm, which takes a byte of memory for each step.
pub fn Rhythm.pattern(self) -> Pattern {
  claim result.steps() == @steps and result.hits() == @hits
  claim every step: Int { result.sounds(step) == @sounds(step) }
  claim never panics

  pattern = Pattern { cells: List.filled_by(@steps, step => @is_hit(step)) }
  proof written_out(self, pattern)
  pattern
}

pub fn Pattern.steps(self) -> Size { @cells.size }

pub fn Pattern.hits(self) -> Size { @cells.count(cell => cell) }

pub fn Pattern.is_hit(self, step: Int) -> Bool {
  claim result == @sounds(step)
  claim never panics

  @cells[step.floor_mod(@steps())]
}

// Returns the first hit on or after step `from`, or none if there are no hits. It looks at one
// cycle at most, and fails only if that step is too large for an Int.
pub fn Pattern.next_hit(self, from: Int) -> Int? fails Problem {
  claim if succeeds { (result is none) == (@hits() == 0) }
  claim if succeeds and result is some(hit) {
    hit >= from and @sounds(hit) and every step in from..hit { not @sounds(step) }
  }

  claim if fails {
    fails :past_last_step
      and @hits() > 0
      and every step in from..=Int.max_value() { not @sounds(step) }
  }

  claim never panics

  position = from.floor_mod(@steps())
  for wait in 0..@steps() {
    invariant every step in from..from + wait { not @sounds(step) }

    proof position_moves(from, wait, @cells.size)
    if @is_hit(position + wait) { return step_after(from, wait) }
  }

  proof any_cycle_has_the_hits(self, from)
  none
}

// Moves every hit `rotation` steps later, or earlier if that's negative.
pub fn Pattern.rotated(self, rotation: Int) -> Pattern {
  claim result.steps() == @steps() and result.hits() == @hits()
  claim result.is_rotation_of(self, rotation)
  claim never panics

  split = @steps() - rotation.floor_mod(@steps())
  rotated = Pattern { cells: @cells[split..] + @cells[..split] }
  prove every at in 0..@cells.size { rotated.cells[at] == @sounds(at - rotation) }

  rotated
}

pub spec fn Pattern.is_rotation_of(self, original: Pattern, rotation: Int) -> Bool {
  @cells.size == original.cells.size
    and every at in 0..@cells.size { @cells[at] == original.sounds(at - rotation) }
}

// What `hits` answers. A `proved require` should reach only spec functions such as this one. If it
// reaches a function that the code calls too, a caller under `must not panic` isn't released.
spec fn Pattern.hit_count(self) -> Int { @cells.count(cell => cell) }

// What `is_hit` answers, for a step of any size.
pub spec fn Pattern.sounds(self, step: Int) -> Bool { @cells[step.floor_mod(@cells.size)] }

// The number of hits in the stretch of `length` steps that begins at `start`.
pub spec fn Pattern.hits_in(self, start: Int, length: Int) -> Int {
  range_list(start, start + length).count(step => @sounds(step))
}
