import evenbeats { Pattern, Rhythm }
import ./model { Band, Cells }

fn suggested(voice: Str, others: [Str]) -> Int {
  Pattern.parse(voice).suggest_rotation(others.map(text => Pattern.parse(text)))
}

test "a voice is moved as little as it can be" {
  expect suggested("x...", ["x..."]) == 1
  expect suggested("x...", ["xx.."]) == -1
  expect suggested("x...", ["xx..", "...x"]) == 2
  expect suggested("x.x.", ["x.x.x."]) == 1
}

test "a voice stays where it is if no rotation is better" {
  expect suggested("x...", []) == 0
  expect suggested("x", ["x."]) == 0
  expect suggested("x...", [".x.."]) == 0
  expect suggested("x...", ["x.."]) == 0  // With no common factor, every rotation is the same.
}

test "a short voice weighs as much as all of its repeats" {
  // Step 1 meets one hit of the long voice, and step 0 meets four of the short one.
  expect suggested("x.", ["x.", ".x......"]) == 1
}

test "the suggestion is the best that trying each rotation finds" (cells: Cells, band: Band) {
  others = band.map(other => other)
  choices = List.filled_by(2 * cells.size + 1, index => index - cells.size)
  best = choices.min_by(rotation => {
    (_, clashes) = model.walk([model.rotated(cells, rotation)] + others)
    (clashes, rotation.abs(), -rotation)
  })

  expect Pattern(cells).suggest_rotation(others.map(other => Pattern(other))) == best
}
