import evenbeats { Pattern, Rhythm, count_clashes, shared_cycle, suggest_rotations }
import ./model { Band }

fn parsed(texts: [Str]) -> List<Pattern> { texts.map(text => Pattern.parse(text)) }

test "each pair that hits together is a clash" {
  expect count_clashes([]) == 0
  expect count_clashes(parsed(["xxx"])) == 0
  expect count_clashes(parsed(["x.x.", "xx..", "x..x"])) == 3
}

test "voices of different lengths are followed until they line up" {
  voices = parsed(["x...", "x.x..x"])
  expect shared_cycle(voices) == 12
  expect count_clashes(voices) == 2
}

test "no voices line up after one step" { expect shared_cycle([]) == 1 }

test "voices of two lengths are counted though they take turns in the list" {
  voices = parsed(["x.x.", "x..", "xx..", "x.x", "x..."])
  expect shared_cycle(voices) == 12
  expect count_clashes(voices) == 28
}

test "the count is what a walk through the shared cycle finds" (band: Band) {
  voices = band.map(cells => Pattern(cells))
  expect (shared_cycle(voices), count_clashes(voices)) == model.walk(band.map(cells => cells))
}

type Crowd = List<model.Cells> where it.size <= 40

test "many voices that share lengths are counted as a walk would, in any order" (crowd: Crowd) {
  (_, clashes) = model.walk(crowd.map(cells => cells))
  voices = crowd.map(cells => Pattern(cells))
  expect (count_clashes(voices), count_clashes(voices.reversed())) == (clashes, clashes)
}

// The first 15 multiply to about 6e17, and all 16 to more than an Int holds.
const primes = [2, 3, 5, 7, 11, 13, 17, 19, 23, 29, 31, 37, 41, 43, 47, 53]

test "a shared cycle that's too long to walk is still counted" {
  voices = primes[..15].map(steps => Rhythm(1, steps).pattern())
  span = 614_889_782_588_491_410
  expect shared_cycle(voices) == span

  // Two single hits whose cycles have no common factor meet once each time that they line up.
  var expected = 0
  for index, a in primes[..15] {
    for b in primes[..index] { expected += span / (a * b) }
  }

  expect count_clashes(voices) == expected
}

test "numbers that an Int can't hold are refused" {
  expect count_clashes(primes.map(steps => Rhythm(1, steps).pattern())) fails :cycle_too_long
  expect count_clashes(
    primes[..15].map(steps => Rhythm(steps, steps).pattern())
  ) fails :too_many_clashes
}

test "no rotation is suggested for voices whose shared cycle is too long" {
  voices = primes.map(steps => Rhythm(1, steps).pattern())
  expect voices[0].suggest_rotation(voices[1..]) fails :cycle_too_long
  expect suggest_rotations(voices) fails :cycle_too_long
}

test "rotations are still compared when an Int can't hold their clashes" {
  // A drone hits on every step, so only the other pulse can be avoided.
  drones = List.filled_by(45, index => Rhythm(primes[index % 15], primes[index % 15]).pattern())
  pulse = Pattern.parse("x.")
  expect pulse.suggest_rotation([pulse] + drones) == 1
  expect suggest_rotations([pulse, pulse] + drones).rotations == [0, 1] + List.filled(45, 0)
}
