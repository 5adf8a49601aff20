// Interlocking voices, which play only in the gaps that earlier voices leave.

part of evenbeats

// Returns a voice with `hits` hits, spread over this pattern's rests as evenly as possible. The
// rotation counts rests, so 1 moves each hit to the next rest.
pub fn Pattern.fit_voice(self, hits: Int, rotation: Int = 0) -> Pattern fails Problem {
  claim succeeds == (0 <= hits <= @steps() - @hits())
  claim if fails {
    fails :does_not_fit(asked) and asked.hits == hits and asked.room == @steps() - @hits()
  }

  claim if succeeds { result.hits() == hits and result.interlocks_with(self) }

  // With the taken steps left out, the voice is a basic rhythm.
  claim if succeeds and Rhythm.new(hits, @steps() - @hits(), rotation) returns rhythm {
    result.follows(rhythm, @gaps())
  }

  claim never panics

  @gaps().accents(hits, rotation)
}

// Returns a voice for each count. Each is fitted into the gaps left by this pattern and by the
// voices before it, so the earlier ones get the better choice.
pub fn Pattern.fit_voices(self, counts: [Int]) -> List<Pattern> fails Problem {
  claim succeeds == (counts.all(count => count >= 0) and counts.sum() <= @steps() - @hits())

  // A refusal gives a count that doesn't fit, and the room that the earlier voices left.
  claim if fails {
    fails :does_not_fit(asked)
      and not (0 <= asked.hits <= asked.room)
      and any index, count in counts {
        asked.hits == count and asked.room == @steps() - @hits() - counts[..index].sum()
      }
  }

  claim if succeeds {
    result.size == counts.size and every index, voice in result {
      voice.hits() == counts[index]
        and voice.interlocks_with(self)
        and every earlier in 0..index { voice.interlocks_with(result[earlier]) }
    }
  }

  // Each voice is what `fit_voice` gives, unrotated, in the gaps that were left for it.
  claim if succeeds {
    every index, voice in result {
      @merged_with(result[..index]).fit_voice(counts[index]) returns fitted and voice == fitted
    }
  }

  claim never panics

  var voices = List<Pattern>(), taken = self
  for index, count in counts {
    invariant voices.size == index and @is_within(taken)
    invariant taken.hits() == @hits() + counts[..index].sum()
    invariant every done, voice in voices {
      voice.hits() == counts[done]
        and voice.is_within(taken)
        and voice.interlocks_with(self)
        and every earlier in 0..done { voice.interlocks_with(voices[earlier]) }
    }

    invariant taken == @merged_with(voices)
    invariant every done, voice in voices {
      @merged_with(voices[..done]).fit_voice(counts[done]) returns fitted and voice == fitted
    }

    voice = taken.fit_voice(count)
    taken = taken.merged(voice)
    voices.push(voice)
  }

  voices
}

// Returns the steps on which either pattern has a hit. Use it to fit a voice around both.
pub fn Pattern.merged(self, other: Pattern) -> Pattern fails Problem {
  claim succeeds == (@steps() == other.steps())
  claim succeeds or fails :different_lengths
  claim if succeeds {
    result.steps() == @steps()
      and every at in 0..@steps() { result.cells[at] == (@cells[at] or other.cells[at]) }
  }

  claim if succeeds and other.interlocks_with(self) { result.hits() == @hits() + other.hits() }
  claim never panics

  if @steps() != other.steps() { fail :different_lengths }
  cells = List.filled_by(@steps(), at => @cells[at] or other.cells[at])
  proof separate_hits_add(@cells, other.cells, cells)
  Pattern { cells }
}

// Swaps hits and rests.
pub fn Pattern.gaps(self) -> Pattern {
  claim result.steps() == @steps() and result.hits() == @steps() - @hits()
  claim every at in 0..@steps() { result.cells[at] == not @cells[at] }
  claim never panics

  Pattern { cells: @cells.map(cell => not cell) }
}

// The two are equally long, and no step is a hit in both.
pub spec fn Pattern.interlocks_with(self, other: Pattern) -> Bool {
  @cells.size == other.cells.size
    and every at in 0..@cells.size { not (@cells[at] and other.cells[at]) }
}

// The steps that this pattern and the voices have taken between them.
pub spec fn Pattern.merged_with(self, voices: [Pattern]) -> Pattern {
  Pattern {
    cells: range_list(0, @cells.size)
      .map(at => @cells[at] or voices.any(voice => voice.sounds(at))),
  }
}
