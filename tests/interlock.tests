import evenbeats { Overfill, Pattern, Rhythm }

test "a voice is spread over the rests, and rotates from rest to rest" {
  kick = Rhythm(4, 16).pattern()
  expect "{kick.fit_voice(4)}" == ".x...x...x...x.."
  expect "{kick.fit_voice(4, rotation: 1)}" == "..x...x...x...x."
  expect "{Pattern.parse("x...x...").fit_voice(2, rotation: -1)}" == "...x...x"
  expect kick.fit_voice(12) == kick.gaps()
}

test "each voice gets the gaps that the earlier ones left" {
  voices = Rhythm(3, 8).pattern().fit_voices([2, 0, 3, 0])
  expect voices.map(voice => "{voice}") == [".x...x..", "........", "..x.x..x", "........"]
}

test "a voice that doesn't fit is refused, with the room that was left" {
  tresillo = Rhythm(3, 8).pattern()
  expect tresillo.fit_voices([2, 4]) fails :does_not_fit(Overfill { hits: 4, room: 3 })
  expect tresillo.fit_voices([6, -1]) fails :does_not_fit(Overfill { hits: 6, room: 5 })
  expect tresillo.fit_voices([each(-1, Int.max_value()), 1]) fails :does_not_fit(_)
}

test "a pattern with no rests has room only for silence" {
  expect "{Pattern.parse("xxx").fit_voice(0)}" == "..."
  expect Pattern.parse("xxx").fit_voice(1) fails :does_not_fit(Overfill { hits: 1, room: 0 })
}

test "a voice can be fitted around two others of one length" {
  kick = Pattern.parse("x...x...")
  expect "{kick.merged(Pattern.parse("..x.x..x")).fit_voice(2)}" == ".x...x.."
  expect kick.merged(Pattern.parse("x.")) fails :different_lengths
}

type Count = Int where 0 <= it <= 4

test "no step is shared, and no hit is lost" (base: Pattern, counts: List<Count>) {
  wanted = counts.map(count => Int(count))
  if base.hits() + wanted.sum() > base.steps() {
    expect base.fit_voices(wanted) fails :does_not_fit(_)
    return
  }

  voices = base.fit_voices(wanted)
  expect voices.map(voice => Int(voice.hits())) == wanted
  for step in 0..base.steps() {
    expect Int(base.is_hit(step)) + voices.count(voice => voice.is_hit(step)) <= 1
  }
}

fn check_spread(base: Pattern, counts: [Int]) {
  var free = List.filled_by(base.steps(), step => step).filter(step => not base.is_hit(step))
  for voice in base.fit_voices(counts) {
    on_free_steps = Pattern(free.map(step => voice.is_hit(step)))
    expect on_free_steps == Rhythm(voice.hits(), free.size).pattern()
    free.retain(step => not voice.is_hit(step))
  }
}

test "each voice is a basic rhythm on the steps that were still free" {
  base = Rhythm(5, 16).pattern()
  for first in 0..=10 {
    for second in 0..=11 - first { check_spread(base, [first, second]) }
  }
}

test "the last of many voices is spread as the first is" {
  for hits in 0..=20 {
    check_spread(Rhythm(hits, 64, 3).pattern(), [5, 3, 7, 2, 0, 4, 1, 6, 3, 2, 5, 3])
  }
}
