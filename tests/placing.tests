import evenbeats {
  Counts, Overfill, Pattern, Problem, Rhythm, count_clashes, place_voice, place_voices,
}
import ./inputs { Few, long_cycle, longer_cycles, runs_in, small_voice }
import ./model { Band, cells_of }

fn around(other: Str, hits: Int, steps: Int, clearance: Int = 0) -> Text {
  "{place_voice(hits, steps, [Pattern.parse(other)], clearance)}"
}

test "with nothing in the way, a voice is the unrotated basic rhythm" {
  expect "{place_voice(5, 13, [])}" == "x..x..x.x..x."
  for steps in 1..=40 {
    for hits in 0..=steps {
      expect place_voice(hits, steps, []) == Rhythm(hits, steps).pattern()
    }
  }
}

test "a basic rhythm is placed if one fits, though fitting still goes by the gaps" {
  voice = around("x.....x....x....", 5, 16)
  expect voice == ".x..x..x..x...x."
  expect Pattern.parse(voice).recognize() == :even(Rhythm(5, 16, 10))
  expect around("x.......", 6, 8) == ".xxx.xxx"
  expect "{Pattern.parse("x.......").fit_voice(6)}" == ".x.xxxxx"
}

test "the drift counts for more than the squares" {
  expect around("xxxx...xx.xx...x", 4, 16) == "....x.x.....x.x."
}

test "a tie in drift goes to the least squares, and then to the latest second hit" {
  expect around("xxxxxx..........", 4, 16) == "......x..x..x..x"
  expect around("xxxxx...........", 4, 16) == ".....x...x..x..x"
}

test "a voice of another length is avoided on every repeat" {
  kick = "x..............."
  expect around(kick, 5, 12) == ".x.x..x..x.x"
  expect around(kick, 10, 12) fails :does_not_fit(Overfill { hits: 10, room: 9 })
  expect around("x...", 1, 5) fails :does_not_fit(Overfill { hits: 1, room: 0 })
}

test "a clearance keeps hits away on both sides" {
  expect around("x.......", 4, 16, clearance: 1) == "..x...x...x...x."
  expect around("x.......", 3, 16, clearance: 2) == "...x.x......x..."
  expect around("x.......", 1, 8, clearance: 3) == "....x..."
  expect around("x.......", 2, 8, clearance: 3) fails :does_not_fit(Overfill { hits: 2, room: 1 })
}

test "a huge clearance leaves room only for silence, unless the others are silent" {
  huge = Int.max_value()
  expect around("x.......", 0, 8, huge) == "........"
  expect around("x.......", 1, 8, huge) fails :does_not_fit(Overfill { hits: 1, room: 0 })
  expect around("....", 3, 8, huge) == "x..x..x."
}

test "the clearance is refused first, then the steps, and then the hits" {
  expect place_voice(
    each(-1, 1),
    each(0, 8),
    [],
    each(-1, Int.min_value()),
  ) fails :negative_clearance
  expect place_voice(each(-1, 0, 1), each(0, Int.min_value()), []) fails :no_steps
  hits = each(Int.min_value(), -1, 7, Int.max_value())
  expect around("x...", hits, 8) fails :does_not_fit(Overfill { hits, room: 6 })
  expect "{Problem.negative_clearance}" == "a clearance can't be negative"
}

test "a voice is placed around others whose shared cycle is too long to count" {
  others = List.filled_by(8, index => Rhythm(1, 4_000 + 4 * index).pattern())
  expect count_clashes(others) fails :cycle_too_long
  expect "{place_voice(2, 4, others)}" == ".x.x"
}

test "the voice is the best of all choices, in every small case" {
  steps = each(1..=11)
  for bits in 0..1 << steps {
    free = cells_of(bits, steps)
    other = Pattern(free).gaps()
    for hits in 0..=steps - other.hits() {
      expect place_voice(hits, steps, [other]).cells == model.placed(free, hits)
    }
  }
}

test "the voice is the best of all choices, around several others" (band: Band) {
  others = band.map(cells => Pattern(cells))
  for clearance in 0..=1 {
    free = model.free_cells(12, band.map(cells => cells), clearance)
    room = free.count(cell => cell)
    for hits in 0..=min(room, 3) {
      expect place_voice(hits, 12, others, clearance).cells == model.placed(free, hits)
    }

    expect place_voice(room + 1, 12, others, clearance) fails :does_not_fit(Overfill {
      hits: room + 1,
      room,
    })
  }
}

fn several_around(other: Str, sizes: [(Int, Int)], clearance: Int = 0) -> List<Text> {
  counts = sizes.map(((hits, steps)) => Counts { hits, steps })
  place_voices(counts, [Pattern.parse(other)], clearance).map(voice => "{voice}")
}

test "each of several voices is placed around those before it" {
  expect several_around("x.......", [(3, 8), (3, 12), (2, 16)])
    == [".x..x..x", "..x...x...x.", "...x.......x...."]
  expect several_around("x.......", [(1, 8), (2, 16)], clearance: 1)
    == ["..x.....", "....x.......x..."]
  expect several_around("x.......", []).is_empty()
}

test "the first voice that can't be placed is refused, with the room that was left" {
  expect several_around("x.......", [(3, 8), (3, 12), (5, 16)]) fails :does_not_fit(Overfill {
    hits: 5,
    room: 4,
  })

  expect several_around("x...", [(4, 4), (1, 0)]) fails :does_not_fit(Overfill { hits: 4, room: 3 })
  expect several_around("x...", [(1, 4), (1, 0), (4, 4)]) fails :no_steps
}

test "a negative clearance is refused before any voice, and even with none" {
  expect several_around("x...", [], clearance: -1) fails :negative_clearance
  expect several_around("x...", [(1, 0)], clearance: -1) fails :negative_clearance
}

test "several voices are those that trying every choice gives in turn" (
  sizes: List<(Few, Few)>,
  is_spaced: Bool,
) {
  list = sizes.map(((hits, size)) => small_voice(hits, size))
  counts = list.map(wanted => Counts { hits: wanted.hits, steps: wanted.steps })
  other = Pattern.parse("x.......")
  clearance = Int(is_spaced)
  match model.in_turn(list, other.cells, clearance) {
    :voices(cells) => {
      expect place_voices(counts, [other], clearance).map(voice => voice.cells) == cells
    }
    :does_not_fit((hits, room)) => {
      expect place_voices(counts, [other], clearance) fails :does_not_fit(Overfill { hits, room })
    }
    :cannot_land(_) => panic("no voice has a landing step")
  }
}

test "ties are settled as trying every choice would, around runs in longer cycles" {
  steps = each(longer_cycles)
  for run in runs_in(steps) {
    for rotation in 0..run.size {
      other = Pattern(model.rotated(run, rotation))
      free = model.free_cells(steps, [other.cells], 0)
      for hits in 0..=free.count(cell => cell) {
        expect place_voice(hits, steps, [other]).cells == model.placed(free, hits)
      }
    }
  }
}

test "a few free steps of a long cycle are chosen as trying every choice would" (
  picks: List<u8>,
  length: u8,
) {
  free = long_cycle(length, picks.first_items(10))
  for hits in 0..=free.count(cell => cell) {
    expect place_voice(hits, free.size, [Pattern(free).gaps()]).cells == model.placed(free, hits)
  }
}

test "of the basic rhythms that fit a long cycle, the best by the rules for ties is placed" (
  taken: List<u8>,
  length: u8,
  share: u8,
) {
  steps = Int(length) + 1
  hits = share % steps + 1
  var free = List.filled(steps, true)
  for step in taken.first_items(4) { free[step % steps] = false }

  rotations = List.filled_by(steps, rotation => {
    List.filled_by(hits, hit => (rotation + (hit * steps).ceil_div(hits)) % steps).sorted()
  })

  fitting = rotations.filter(choice => choice.all(step => free[step]))
  if fitting.min_by(choice => model.rank(choice, steps)) is some(best) {
    expect place_voice(hits, steps, [Pattern(free).gaps()]).cells
      == List.filled_by(steps, step => best.has(step))
  }
}
