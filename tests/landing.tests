import evenbeats {
  CannotLand, Counts, Overfill, Pattern, Request, Rhythm, land_voice, land_voices, place_voice,
  place_voices,
}
import ./inputs { Few, long_cycle, longer_cycles, runs_in, small_voice }
import ./model { Band, cells_of }

const kick = "x.....x...x....."

fn around(other: Str, hits: Int, steps: Int, landing: Int, clearance: Int = 0) -> Text {
  "{land_voice(hits, steps, [Pattern.parse(other)], landing, clearance)}"
}

fn steps_hit(voice: Pattern) -> List<Int> {
  List.filled_by(voice.steps(), step => step).filter(step => voice.is_hit(step))
}

test "a snare lands on the backbeat, by any name for one of its steps" {
  expect around(kick, 2, 16, landing: each(4, 12, 20, -12)) == "....x.......x..."
  expect "{place_voice(2, 16, [Pattern.parse(kick)])}" == ".x.......x......"
}

test "with nothing in the way, a voice is the basic rhythm, rotated by the landing step" {
  expect "{land_voice(5, 13, [], landing: 3)}" == ".x.x..x..x.x."
  expect "{land_voice(5, 13, [], landing: Int.max_value())}" == "x.x..x.x..x.."
  expect "{land_voice(5, 13, [], landing: Int.min_value())}" == "x..x.x..x..x."
  for steps in 1..=24 {
    for hits in 1..=steps {
      for landing in -steps..=steps {
        expect land_voice(hits, steps, [], landing) == Rhythm(hits, steps, landing).pattern()
      }
    }
  }
}

test "a tie goes to the latest second hit, counted from the landing step" {
  expect around("x.......", 3, 8, landing: 2) == "..x..x.x"
  expect around("xxxxx...........", 4, 16, landing: 8) == ".....x..x...x..x"
}

test "a voice lands around another length, and with a clearance" {
  expect around("x...............", 3, 12, landing: 2) == "..x...x...x."
  expect around("x.......", 2, 16, landing: 5, clearance: 2) == ".....x.......x.."
}

test "a voice is placed, lands or is refused around two other lengths" {
  others = [Pattern.parse("x......."), Pattern.parse("..x.............")]
  expect "{place_voice(3, 12, others)}" == ".x...x...x.."
  expect "{land_voice(3, 12, others, landing: -1)}" == "...x...x...x"
  expect place_voice(7, 12, others) fails :does_not_fit(Overfill { hits: 7, room: 6 })
}

test "where no basic rhythm fits, the other hits make way for the one that lands" {
  others = [Pattern.parse("x".repeat(25) + ".".repeat(35)), Pattern.parse("x...")]
  expect steps_hit(place_voice(7, 60, others)) == [25, 31, 37, 43, 49, 54, 59]
  expect steps_hit(land_voice(7, 60, others, landing: 42)) == [25, 31, 37, 42, 47, 53, 59]
  expect steps_hit(land_voice(7, 60, others, landing: 26)) == [25, 26, 33, 39, 46, 53, 59]
}

test "a voice of one step lands on any step, if that's free" {
  expect "{land_voice(1, 1, [], landing: -7)}" == "x"
  expect around("...x", 1, 1, landing: -7) fails :does_not_fit(Overfill { hits: 1, room: 0 })
}

test "placing's own refusals come first, in their order" {
  landing = each(2, 0)  // Step 2 is free, and step 0 isn't.
  expect around("x.......", 8, 8, landing) fails :does_not_fit(Overfill { hits: 8, room: 7 })
  expect around("x.......", -1, 8, landing) fails :does_not_fit(Overfill { hits: -1, room: 7 })
  expect around("x.......", 1, 0, landing) fails :no_steps
  expect around("x.......", 1, 0, landing, clearance: -1) fails :negative_clearance
}

test "a step that isn't free is refused, as it was written" {
  landing = each(0, 6, 22, -10, Int.min_value())
  expect around(kick, 2, 16, landing) fails CannotLand { landing }
  expect around(kick, 1, 16, landing: 17, clearance: 1) fails CannotLand { landing: 17 }
  expect around("x...............", 1, 12, landing: 4) fails CannotLand { landing: 4 }
  expect "{CannotLand { landing: -10 }}"
    == "none of the most even voices that fit has a hit on step -10"
}

test "a silent voice can't land" {
  expect around(each(kick, ".", "x"), 0, 16, landing: 20) fails CannotLand { landing: 20 }
}

test "a free step is refused if landing on it would add to the drift" {
  // Its opposite step is taken, but a basic rhythm fits elsewhere.
  expect around(kick, 2, 16, landing: 24) fails CannotLand { landing: 24 }

  // No basic rhythm fits here. Steps 4, 9, 12 and 14 drift by 3, and the placed voice by 2.
  expect around("xxxx...xx.xx...x", 4, 16, landing: 9) fails CannotLand { landing: 9 }
}

test "landing may add to the squares, if it adds no drift" {
  expect around("xxxxxx..........", 4, 16, landing: 7) == "......xx...x...x"
  expect around("xxxxxx..........", 4, 16, landing: 9) == "......x..x..x..x"
}

// Expects the voice that trying every choice of these free steps gives, or else a refusal.
fn expect_best(free: [Bool], hits: Int, others: [Pattern], landing: Int, clearance: Int = 0) {
  if model.landed(free, hits, landing) is some(cells) {
    expect land_voice(hits, free.size, others, landing, clearance).cells == cells
  } else {
    expect land_voice(hits, free.size, others, landing, clearance) fails CannotLand { landing }
  }
}

test "a voice lands as trying every choice would, in every small case" {
  steps = each(1..=9)
  for bits in 0..1 << steps {
    free = cells_of(bits, steps)
    for hits in 0..=free.count(cell => cell) {
      for landing in 0..steps { expect_best(free, hits, [Pattern(free).gaps()], landing) }
    }
  }
}

test "a voice lands as trying every choice would, around several others" (
  band: Band,
  landing: Int,
) {
  others = band.map(cells => Pattern(cells))
  for clearance in 0..=1 {
    free = model.free_cells(12, band.map(cells => cells), clearance)
    for hits in 0..=min(free.count(cell => cell), 3) {
      expect_best(free, hits, others, landing, clearance)
    }
  }
}

test "landing settles ties as trying every choice would, around runs in longer cycles" {
  steps = each(longer_cycles)
  for run in runs_in(steps) {
    other = Pattern(model.rotated(run, -2))
    free = model.free_cells(steps, [other.cells], 0)
    for hits in 1..=free.count(cell => cell) {
      for landing in 0..steps { expect_best(free, hits, [other], landing) }
    }
  }
}

test "a few free steps of a long cycle are landed on as trying every choice would" (
  picks: List<u8>,
  length: u8,
) {
  free = long_cycle(length, picks.first_items(8))
  for hits in 1..=free.count(cell => cell) {
    for landing in picks.first_items(8) { expect_best(free, hits, [Pattern(free).gaps()], landing) }
  }
}

fn several_around(other: Str, requests: [Request], clearance: Int = 0) -> List<Text> {
  land_voices(requests, [Pattern.parse(other)], clearance).map(voice => "{voice}")
}

test "each voice of a list has a landing step of its own, or none" {
  requests = [
    Request { hits: 2, steps: 16, landing: 4 },
    Request { hits: 4, steps: 16 },
    Request { hits: 1, steps: 16, landing: 14 },
  ]

  expect several_around(kick, requests)
    == ["....x.......x...", ".x...x...x...x..", "..............x."]
  expect several_around(kick, []).is_empty()
}

test "an earlier voice doesn't keep a later one's landing step free" {
  requests = [Request { hits: 2, steps: 16 }, Request { hits: 1, steps: 16, landing: 17 }]
  expect several_around(kick, requests) fails CannotLand { landing: 17 }
}

test "a voice in a list lands clear of those before it" {
  first = Request { hits: 2, steps: 16, landing: -12 }
  second = Request { hits: 1, steps: 16 }
  clear = [first, second, Request { hits: 1, steps: 16, landing: 14 }]
  expect several_around("x.......", clear, clearance: 1)
    == ["....x.......x...", "..x.............", "..............x."]

  too_near = [first, second, Request { hits: 1, steps: 16, landing: 3 }]
  expect several_around("x.......", too_near, clearance: 1) fails CannotLand { landing: 3 }
}

test "a list is refused for its clearance, and then voice by voice" {
  on_the_kick = Request { hits: 1, steps: 16, landing: -16 }
  too_full = Request { hits: 14, steps: 16, landing: 4 }
  no_steps = Request { hits: 1, steps: 0, landing: 4 }
  expect several_around(kick, [on_the_kick, too_full, no_steps]) fails CannotLand { landing: -16 }
  expect several_around(kick, [too_full, on_the_kick]) fails :does_not_fit(Overfill {
    hits: 14,
    room: 13,
  })

  expect several_around(kick, [no_steps, on_the_kick]) fails :no_steps
  expect several_around(kick, [on_the_kick], clearance: -1) fails :negative_clearance
  expect several_around(kick, [], clearance: -1) fails :negative_clearance
}

test "a list with no landing steps is placed as its counts are" {
  counts = [
    Counts { hits: 1, steps: 8 },
    Counts { hits: 0, steps: 5 },
    Counts { hits: 2, steps: 16 },
  ]
  requests = counts.map(wanted => Request { hits: wanted.hits, steps: wanted.steps })
  others = [Pattern.parse("x.......")]
  clearance = each(0, 1)
  expect land_voices(requests, others, clearance) == place_voices(counts, others, clearance)
}

test "several voices land as trying every choice would in turn" (
  sizes: List<(Few, Few, Int?)>,
  is_spaced: Bool,
) {
  list = sizes.map(((hits, size, landing)) => small_voice(hits, size, landing))
  requests = list.map((model.Wanted { hits, steps, landing }) => Request { hits, steps, landing })
  other = Pattern.parse("x.......")
  clearance = Int(is_spaced)
  match model.in_turn(list, other.cells, clearance) {
    :voices(cells) => {
      expect land_voices(requests, [other], clearance).map(voice => voice.cells) == cells
    }
    :does_not_fit((hits, room)) => {
      expect land_voices(requests, [other], clearance) fails :does_not_fit(Overfill { hits, room })
    }
    :cannot_land(landing) => {
      expect land_voices(requests, [other], clearance) fails CannotLand { landing }
    }
  }
}
