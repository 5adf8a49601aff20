import evenbeats { Imbalance, Pattern, Rhythm, Stretch }
import ./model { cells_of }

test "traditional rhythms are recognized" {
  expect Pattern.parse("x..x..x.").recognize() == :even(Rhythm(3, 8))          // The tresillo.
  expect Pattern.parse("x.xx.xx.").recognize() == :even(Rhythm(5, 8, 6))       // The cinquillo.
  expect Pattern.parse("x.x.xx.x.x.x").recognize() == :even(Rhythm(7, 12, 5))  // The bembé bell.
}

test "a rhythm that repeats within its cycle gets its smallest rotation" {
  expect Rhythm(4, 16, 13).pattern().recognize() == :even(Rhythm(4, 16, 1))
  expect Pattern.parse("....").recognize() == :even(Rhythm(0, 4))
  expect Pattern.parse("xxx").recognize() == :even(Rhythm(3, 3))
}

test "an uneven stretch may wrap round the end" {
  expect Pattern.parse("x..x").recognize() == :uneven(Imbalance {
    length: 2,
    fuller: Stretch { start: 3, hits: 2 },
    emptier: Stretch { start: 1, hits: 0 },
  })
}

test "the son clave is uneven where x.x is set against three rests" {
  expect Pattern.parse("x..x..x...x.x...").recognize() == :uneven(Imbalance {
    length: 3,
    fuller: Stretch { start: 10, hits: 2 },
    emptier: Stretch { start: 7, hits: 0 },
  })
}

fn check_recognition(cells: [Bool]) {
  match Pattern(cells).recognize() {
    :even(rhythm) => {
      expect model.shortest_uneven_length(cells) is none
      expect rhythm.pattern().cells == cells
      for smaller in 0..rhythm.rotation {
        expect Rhythm(rhythm.hits, rhythm.steps, smaller).pattern().cells != cells
      }
    }
    :uneven(Imbalance { length, fuller, emptier }) => {
      expect model.shortest_uneven_length(cells) == length
      counts = model.stretch_hits(cells, length)
      expect counts.find(fuller.hits) == fuller.start and counts.find(emptier.hits) == emptier.start
      expect fuller.hits >= emptier.hits + 2
    }
  }
}

test "every pattern of up to 12 steps is judged as comparing all its stretches would" {
  for steps in 1..=12 {
    for bits in 0..1 << steps { check_recognition(cells_of(bits, steps)) }
  }
}

// Random cells are nearly always uneven at a length of 2, so these start from an even rhythm.
test "a rhythm with two neighbors swapped is judged in the same way" {
  for hits in 1..34 {
    rhythm = Rhythm(hits, 34).pattern()
    for step in 0..34 {
      var cells = copy rhythm.cells
      cells.swap(step, (step + 1) % 34)
      check_recognition(cells)
    }
  }
}
