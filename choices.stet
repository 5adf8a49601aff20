// Moves, measures and writes out a choice, which is the steps that a voice's hits go on, in order.

part of evenbeats

// Moves each hit later, and brings those that pass the end of the cycle round to its front.
fn moved_later(choice: [Int], distance: Int, steps: Int) -> List<Int> {
  proved require is_rising(choice, steps) and 0 <= distance < steps <= max_steps
  claim result == moved(choice, distance, steps)

  split = choice.partition_point(step => step + distance < steps)
  choice[split..].map(step => step + distance - steps)
    + choice[..split].map(step => step + distance)
}

fn sum_of_squares(choice: [Int], steps: Int) -> i128 {
  proved require is_rising(choice, steps) and steps <= max_steps
  claim result == squares_of(choice, steps)

  var total = i128(0), next = choice[0] + steps
  for hit, step in reverse choice {
    invariant next == step_of(choice, hit, steps) and total == squares_from(choice, hit, steps)
    invariant 0 <= total <= steps * (choice[0] + steps - next)

    distance = next - step
    total += i128(distance) * distance
    next = step
  }

  total
}

// Returns a pattern with hits on just these steps.
fn pattern_of(choice: [Int], steps: Int) -> Pattern {
  // This avoids `is_empty`, which the code calls too, or a caller under `must not panic` wouldn't
  // be released. See `Pattern.hit_count`.
  proved require steps > 0 and (choice.size == 0 or is_rising(choice, steps))
  claim result.steps() == steps and result.hits() == choice.size and result.hit_steps() == choice
  claim every step, cell in result.cells { cell == choice.has(step) }

  var cells = List.filled(steps, false)
  for step in choice { cells[step] = true }

  pattern = Pattern { cells }
  proof hits_are_the_choice(pattern, choice)
  pattern
}
