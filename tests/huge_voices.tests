// Voices that are far too long to write out still have to be refused for the usual reasons.

import evenbeats {
  CannotLand, Counts, Overfill, Pattern, Request, land_voice, land_voices, place_voice,
  place_voices,
}

import ./model { Band }

const huge = 1_000_000_000_000_000

test "hits that don't fit the longest voice are refused, with its room" {
  longest = Int.max_value()
  expect place_voice(-1, longest, []) fails :does_not_fit(Overfill { hits: -1, room: longest })
  expect place_voice(1, longest, [Pattern.parse("x...")]) fails :does_not_fit(Overfill {
    hits: 1,
    room: 0,
  })
}

test "the room in a huge voice allows for the clearance, and for earlier voices" {
  hits = 750_000_000_000_001
  beat = Pattern.parse("x...")
  expect place_voice(hits, huge, [beat]) fails :does_not_fit(Overfill { hits, room: hits - 1 })

  refusal = Overfill { hits, room: 625_000_000_000_000 }
  expect place_voice(hits, huge, [Pattern.parse("x.......")], clearance: 1) fails :does_not_fit(
    refusal
  )
  expect place_voices(
    [Counts { hits: 1, steps: 8 }, Counts { hits, steps: huge }],
    [beat],
  ) fails :does_not_fit(refusal)
  expect land_voices(
    [Request { hits: 1, steps: 8 }, Request { hits, steps: huge }],
    [beat],
  ) fails :does_not_fit(refusal)
}

test "a huge voice can't land with no hits or on a taken step, and its hits are refused first" {
  beat = Pattern.parse("x...")
  expect land_voice(0, huge, [], landing: 1) fails CannotLand { landing: 1 }
  expect land_voice(1, huge, [beat], landing: -4) fails CannotLand { landing: -4 }
  expect land_voice(-1, huge, [beat], landing: -4) fails :does_not_fit(Overfill {
    hits: -1,
    room: 750_000_000_000_000,
  })
}

type Bars = Int where 1 <= it <= Int.max_value() / 60
type Bar = Int where 1 <= it <= 60

// A band lines up within 60 steps, so its free steps repeat within that many too.
test "a voice of any length is refused as one repeat of its free steps says" (
  band: Band,
  bar: Bar,
  bars: Bars,
  is_spaced: Bool,
  any_hits: Int,
  landing: Int,
) {
  others = band.map(cells => Pattern(cells))
  clearance = Int(is_spaced)
  for steps in [bar * bars, bar * (Int.max_value() / 60 - bars + 1)] {
    free = model.free_cells(steps.gcd(60), band.map(cells => cells), clearance)
    room = free.count(cell => cell) * (steps / free.size)
    for hits in [-1, 0, 1, room, room + 1, any_hits] {
      requests = [Request { hits, steps, landing }]
      if hits < 0 or hits > room {
        refusal = Overfill { hits, room }
        expect place_voice(hits, steps, others, clearance) fails :does_not_fit(refusal)
        expect place_voices([Counts { hits, steps }], others, clearance) fails :does_not_fit(
          refusal
        )
        expect land_voice(hits, steps, others, landing, clearance) fails :does_not_fit(refusal)
        expect land_voices(requests, others, clearance) fails :does_not_fit(refusal)
      } else if hits == 0 or not free[landing.floor_mod(free.size)] {
        expect land_voice(hits, steps, others, landing, clearance) fails CannotLand { landing }
        expect land_voices(requests, others, clearance) fails CannotLand { landing }
      }
    }
  }
}
