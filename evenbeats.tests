// Tests of the private parts. Those that use the package as a caller would are in tests/.

import ./tests/model { Band, cells_of, free_cells }

fn free_cycle(steps: Int, others: [Pattern], clearance: Int) -> Pattern {
  free_steps(steps, others, clearance).repeated_to(steps)
}

test "a step is free only if it misses the others on every repeat" {
  expect "{free_cycle(12, [Pattern.parse("x...............")], 0)}" == ".xxx.xxx.xxx"
  expect "{free_cycle(5, [Pattern.parse("x...")], 0)}" == "....."
  expect "{free_cycle(3, [], 0)}" == "xxx"
}

test "the clearance reaches both ways, and across the end of a cycle" {
  expect "{free_cycle(16, [Pattern.parse("x.......")], 2)}" == "...xxx.....xxx.."
  expect "{free_cycle(8, [Pattern.parse(".......x")], 1)}" == ".xxxxx.."
}

test "a huge clearance leaves no step free, unless the others are silent" {
  expect "{free_cycle(8, [Pattern.parse("x.......")], Int.max_value())}" == "........"
  expect "{free_cycle(8, [Pattern.parse("....")], Int.max_value())}" == "xxxxxxxx"
}

test "the free steps around each short voice are those that a walk finds" {
  for length in 1..=8 {
    for bits in 0..1 << length {
      other = cells_of(bits, length)
      for steps in 1..=12 {
        for clearance in [0, 1, 2, 3, 9] {
          expect free_cycle(steps, [Pattern(other)], clearance).cells
            == free_cells(steps, [other], clearance)
        }
      }
    }
  }
}

test "the free steps around several voices are those that a walk finds" (band: Band) {
  others = band.map(cells => cells)
  for clearance in 0..=2 {
    expect free_cycle(60, others.map(cells => Pattern(cells)), clearance).cells
      == free_cells(60, others, clearance)
  }
}

test "the least drift of any anchor is the least of any choice, in every small case" {
  for steps in 1..=9 {
    for bits in 0..1 << steps {
      free = cells_of(bits, steps)
      waits = waits_for(Pattern(free))
      for hits in 1..=steps {
        due = due_steps(hits, steps)
        drifts = List.filled_by(steps, anchor => least_drift(waits[anchor..anchor + steps], due))
        expect drifts.filter_map(drift => drift).min()
          == model.choices(free, hits).map(choice => i128(model.drift(choice, steps))).min()
      }
    }
  }
}

test "the choice from an anchor is the smoothest that drifts so little, in every small case" {
  for steps in 1..=9 {
    for bits in 0..1 << steps {
      free = cells_of(bits, steps)
      lap = copy waits_for(Pattern(free))[..steps]
      for hits in 1..=steps {
        due = due_steps(hits, steps)
        drift = least_drift(lap, due) else continue
        allowed = model.choices(free, hits).filter(choice => {
          choice[0] == 0
            and (every hit, step in choice { step * hits >= hit * steps })
            and model.drift(choice, steps) <= drift
        })

        found = Search { lap, due, drift, restart: steps, priority: :squares }.smoothest()
        expect allowed.has(found)
        expect allowed.all(choice => model.squares(choice, steps) >= model.squares(found, steps))
      }
    }
  }
}

test "the first hit can count for more than the squares, in every small case" {
  steps = each(1..=10)
  for bits in 0..1 << steps {
    free = cells_of(bits, steps)
    for hits in 1..=free.count(cell => cell) {
      best = model.choices(free, hits).min_by(choice => {
        (model.drift(choice, steps), choice[0], model.rank(choice, steps))
      })

      expect best_choice(hits, Pattern(free), :first_hit) == best
    }
  }
}

test "the priority decides between an earlier first hit and smaller squares" {
  free = Pattern.parse("xxxxxxxxx......x")
  expect best_choice(4, free, :squares) == [2, 5, 8, 15]
  expect best_choice(4, free, :first_hit) == [0, 4, 8, 15]
}
