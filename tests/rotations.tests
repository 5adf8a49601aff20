import evenbeats { Pattern, Rhythm, count_clashes, suggest_rotations }
import random
import ./model { Band, Cells }

fn suggested(voice: Str, others: [Str]) -> Int {
  Pattern.parse(voice).suggest_rotation(others.map(text => Pattern.parse(text)))
}

test "a voice is moved as little as it can be" {
  expect suggested("x...", ["x..."]) == 1
  expect suggested("x...", ["xx.."]) == -1
  expect suggested("x...", ["xx..", "...x"]) == 2
  expect suggested("x.x.", ["x.x.x."]) == 1
}

test "a voice stays where it is if no rotation is better" {
  expect suggested("x...", []) == 0
  expect suggested("x", ["x."]) == 0
  expect suggested("x...", [".x.."]) == 0
  expect suggested("x...", ["x.."]) == 0  // With no common factor, every rotation is the same.
}

test "a short voice weighs as much as all of its repeats" {
  // Step 1 meets one hit of the long voice, and step 0 meets four of the short one.
  expect suggested("x.", ["x.", ".x......"]) == 1
}

test "the suggestion is the best that trying each rotation finds" (cells: Cells, band: Band) {
  others = band.map(other => other)
  choices = List.filled_by(2 * cells.size + 1, index => index - cells.size)
  best = choices.min_by(rotation => {
    (_, clashes) = model.walk([model.rotated(cells, rotation)] + others)
    (clashes, rotation.abs(), -rotation)
  })

  expect Pattern(cells).suggest_rotation(others.map(other => Pattern(other))) == best
}

test "voices that all start on the beat are moved apart" {
  voices = [4, 2, 4, 1].map(hits => Rhythm(hits, 16).pattern())
  arrangement = suggest_rotations(voices)
  expect count_clashes(voices) == 11
  expect arrangement.rotations == [0, 1, -1, 2]
  expect count_clashes(arrangement.voices) == 0
}

test "a lone voice stays put, and so does one that has no better place" {
  expect suggest_rotations([Pattern.parse("x.x.")]).rotations == [0]
  expect suggest_rotations(List.filled(3, Pattern.parse("x."))).rotations == [0, 1, 0]
}

test "a voice moves again if a later one has made room for it" {
  arrangement = suggest_rotations([2, 1, 4].map(hits => Rhythm(hits, 8).pattern()))
  expect arrangement.rotations == [0, 2, 1]
  expect count_clashes(arrangement.voices) == 0
}

test "a clash that moving the first voice would remove is removed by moving the others" {
  // The second voice steps off the beat, and the third then meets one of the two wherever it goes.
  arrangement = suggest_rotations([1, 1, 8].map(hits => Rhythm(hits, 16).pattern()))
  expect count_clashes(arrangement.voices) == 0
  expect arrangement.rotations == [0, 2, 1]
}

fn check_arrangement(band: [List<Bool>]) {
  arrangement = suggest_rotations(band.map(cells => Pattern(cells)))
  moved =
    List.filled_by(band.size, index => model.rotated(band[index], arrangement.rotations[index]))
  expect arrangement.voices.map(voice => voice.cells) == moved
  expect band.is_empty() or arrangement.rotations[0] == 0
  for index, cells in band {
    expect -cells.size < 2 * arrangement.rotations[index] <= cells.size
  }

  (_, clashes) = model.walk(moved)
  expect clashes <= model.walk(band).1
  for index in 0..band.size {
    for rotation in 0..band[index].size {
      var tried = copy moved
      tried[index] = model.rotated(band[index], rotation)
      expect model.walk(tried).1 >= clashes
    }
  }
}

test "an arrangement is no worse, and no single move improves it" (band: Band) {
  check_arrangement(band.map(cells => cells))
}

// Small groups nearly always settle in one pass. These have the room and the voices to take more.
test "no single move improves a group of five to twelve voices either" {
  var rng = random.new(each(0..4))
  check_arrangement(List.filled_by(each(5..=12), _ => {
    steps = [8, 12, 24][rng.below(3)]
    Rhythm(1 + rng.below(steps / 2), steps).pattern().cells
  }))
}

test "a long voice is rotated against a short one without a long wait" {
  long = Rhythm(100_001, 200_000).pattern()
  bar = Rhythm(5, 16).pattern()
  expect long.suggest_rotation([bar]) == 1
}

// Each group of others repeats within 12 steps, or has no factor in common with the voice.
test "a long voice needs only as many tries as the others can tell apart" {
  var rng = random.new(7)
  voice = Pattern(List.filled_by(240_000, _ => rng.below(2) == 0))
  groups: List<List<Rhythm>> = [
    [],
    [Rhythm(1, 4), Rhythm(5, 6)],
    [Rhythm(5, 12), Rhythm(3, 7)],
    [Rhythm(1_000, 240_001)],
    [Rhythm(100_000, 240_000), Rhythm(1, 3)],
  ]

  others = groups[each(0..groups.size)].map(rhythm => rhythm.pattern())
  best = List.filled_by(13, index => index - 6).min_by(rotation => {
    (count_clashes([voice.rotated(rotation)] + others), rotation.abs(), -rotation)
  })

  expect voice.suggest_rotation(others) == best
}

test "a group can have a long voice in any place" {
  var voices: List<Pattern> = [Rhythm(1, 4).pattern(), Rhythm(1, 8).pattern()]
  voices.insert(each(0..=2), Rhythm(120_000, 240_000).pattern())
  expect count_clashes(suggest_rotations(voices).voices) == 0
}
