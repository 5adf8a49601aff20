import evenbeats { Overfill, Pattern, Rhythm }

test "accents are spread over the hits, and rotate from hit to hit" {
  pattern = Pattern.parse("x..x..x.x..x.")
  expect "{pattern.accents(2)}" == "x.......x...."
  expect "{pattern.accents(2, rotation: 1)}" == "...x.......x."
  expect "{pattern.accents(2, rotation: -1)}" == "......x....x."
  expect pattern.accents(5) == pattern
}

test "there can't be more accents than hits" {
  expect Pattern.parse("x.x.").accents(3) fails :does_not_fit(Overfill { hits: 3, room: 2 })
  expect Pattern.parse("x.x.").accents(-1) fails :does_not_fit(_)
  expect Pattern.parse("...").accents(1) fails :does_not_fit(_)
  expect "{Pattern.parse("...").accents(0)}" == "..."
}

test "equally long runs of hits differ by one accent at most" (pattern: Pattern, rotation: Int) {
  hit_steps = List.filled_by(pattern.steps(), at => at).filter(at => pattern.cells[at])
  hits = hit_steps.size
  for count in 0..=min(hits, 8) {
    accents = pattern.accents(count, rotation)
    expect accents.hits() == count

    marks = (hit_steps + hit_steps).map(at => Int(accents.cells[at]))
    for length in 1..=hits {
      totals = List.filled_by(hits, start => marks[start..start + length].sum())
      expect totals.all(a => totals.all(b => a - b <= 1))
    }
  }
}

test "each layer of accents is picked from the one before" {
  pattern = Rhythm(7, 12).pattern()
  expect "{pattern}" == "x.x.x.xx.x.x"
  expect pattern.accent_levels([]) == [1, 0, 1, 0, 1, 0, 1, 1, 0, 1, 0, 1]
  expect pattern.accent_levels([4, 2, 1]) == [4, 0, 1, 0, 2, 0, 1, 3, 0, 1, 0, 2]
  expect pattern.accent_levels([2, 3]) fails :does_not_fit(Overfill { hits: 3, room: 2 })
  expect pattern.accent_levels([8, 9]) fails :does_not_fit(Overfill { hits: 8, room: 7 })
}

test "the levels are what accenting the accents gives" {
  for hits in 0..=13 {
    pattern = Rhythm(hits, 13, 2).pattern()
    for count in 0..=hits {
      layers = [pattern, pattern.accents(count), pattern.accents(count).accents(count / 2)]
      expected = List.filled_by(13, step => Int(layers.count(layer => layer.is_hit(step))))
      expect pattern.accent_levels([count, count / 2]) == expected
    }
  }
}

test "the deepest of many layers is a basic rhythm on the layer before" {
  counts = [34, 29, 23, 23, 17, 13, 11, 7, 5, 3, 2, 1, 0]
  for hits in 34..=55 {
    levels = Rhythm(hits, 55, 4).pattern().accent_levels(counts)
    for depth, count in counts {
      layer_before = levels.filter(level => level > depth)
      picked = Pattern(layer_before.map(level => level > depth + 1))
      expect picked == Rhythm(count, layer_before.size).pattern()
    }
  }
}
