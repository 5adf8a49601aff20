// Slow, plain versions of the package's answers, which work on lists of cells and call none of it.

pub type Cells = List<Bool> where 1 <= it.size <= 6
pub type Band = List<Cells> where it.size <= 4

// Walks until all the voices are back at their starts, and counts the pairs that hit together.
pub fn walk(voices: [List<Bool>]) -> (Int, Int) {
  var steps = 0, clashes = 0
  loop {
    playing = voices.count(cells => cells[steps % cells.size])
    clashes += playing * (playing - 1) / 2
    steps += 1
    if voices.all(cells => steps % cells.size == 0) { return (steps, clashes) }
  }
}

pub fn rotated(cells: [Bool], rotation: Int) -> List<Bool> {
  var moved = List.filled(cells.size, false)
  for step, cell in cells { moved[(step + rotation).floor_mod(cells.size)] = cell }
  moved
}

// The hits in the stretch of this length that begins at each step.
pub fn stretch_hits(cells: [Bool], length: Int) -> List<Int> {
  twice = cells + cells
  List.filled_by(cells.size, start => twice[start..start + length].count(cell => cell))
}

// The shortest length at which two stretches differ by more than one hit.
pub fn shortest_uneven_length(cells: [Bool]) -> Int? {
  for length in 1..=cells.size {
    counts = stretch_hits(cells, length)
    if counts.any(a => counts.any(b => a - b > 1)) { return length }
  }

  none
}

// Walks through enough repeats to meet all of each other voice, and looks both ways from each step.
pub fn free_cells(steps: Int, others: [List<Bool>], clearance: Int) -> List<Bool> {
  var free = List.filled(steps, true)
  for other in others {
    for time in 0..steps * other.size {
      for near in time - clearance..=time + clearance {
        if other[near.floor_mod(other.size)] { free[time % steps] = false }
      }
    }
  }

  free
}

// The cells whose hits are this number's bits, so that counting goes through every pattern.
pub fn cells_of(bits: Int, steps: Int) -> List<Bool> {
  List.filled_by(steps, step => ((bits >> step) & 1) == 1)
}

// Every way to pick this many of the free steps, each in rising order.
pub fn choices(free: [Bool], hits: Int) -> List<List<Int>> {
  var picks: List<List<Int>> = [[]]
  for step, is_free in free {
    if is_free {
      picks += picks.filter(pick => pick.size < hits).map(pick => pick + [step])
    }
  }

  picks.filter(pick => pick.size == hits)
}

// The largest offset minus the smallest, multiplied by the number of hits.
pub fn drift(choice: [Int], steps: Int) -> Int {
  offsets = List.filled_by(choice.size, hit => choice[hit] * choice.size - hit * steps)
  (offsets.max() else 0) - (offsets.min() else 0)
}

// The sum of the squared distances from each hit to the next, and from the last round to the first.
pub fn squares(choice: [Int], steps: Int) -> Int {
  var total = 0
  for hit, step in choice {
    distance = (choice.get(hit + 1) else (choice[0] + steps)) - step
    total += distance * distance
  }

  total
}

// Tries every choice of free steps, and returns the cells of the one with the lowest rank.
pub fn placed(free: [Bool], hits: Int) -> List<Bool> {
  if hits == 0 { return List.filled(free.size, false) }
  all = choices(free, hits)
  best = all.min_by(choice => rank(choice, free.size)) else panic("too few free steps")
  List.filled_by(free.size, step => best.has(step))
}

// Of the choices that drift least, returns the best that has a hit on the landing step, if any has.
pub fn landed(free: [Bool], hits: Int, landing: Int) -> List<Bool>? {
  steps = free.size
  start = landing.floor_mod(steps)
  all = choices(free, hits)
  least = all.map(choice => drift(choice, steps)).min()
  allowed = all.filter(choice => choice.has(start) and drift(choice, steps) == least)
  best = try allowed.min_by(choice => {
    counted = choice.map(step => (step - start).floor_mod(steps)).sorted()
    [squares(choice, steps)] + counted.map(step => -step)
  })

  List.filled_by(steps, step => best.has(step))
}

// Of two choices, the one with the lower rank is placed. That's the least drift, then the least
// squares, then the earliest first hit, and then the latest second, third and so on.
pub fn rank(choice: [Int], steps: Int) -> List<Int> {
  [drift(choice, steps), squares(choice, steps), choice[0]] + choice[1..].map(step => -step)
}

pub data Wanted { hits: Int, steps: Int, landing: Int? }

pub type Outcome =
  | voices(List<List<Bool>>)
  | does_not_fit((Int, Int))  // This holds the hits and the room.
  | cannot_land(Int)

// Places or lands each voice around the other and those before it, until one is refused.
pub fn in_turn(list: [Wanted], other: [Bool], clearance: Int) -> Outcome {
  var voices: List<List<Bool>> = [other]
  for Wanted { hits, steps, landing } in list {
    free = free_cells(steps, voices, clearance)
    room = free.count(cell => cell)
    if hits > room { return :does_not_fit((hits, room)) }

    if landing is some(step) {
      cells = landed(free, hits, step) else return :cannot_land(step)
      voices.push(cells)
    } else {
      voices.push(placed(free, hits))
    }
  }

  :voices(voices[1..])
}
