#!/bin/sh
# Releases a program that must not panic, which adds this package as a user's would, and makes each
# of its calls with arguments that the compiler can't know.
set -e
package=$(pwd)
caller=$(mktemp -d)
trap 'rm -rf "$caller"' EXIT
cd "$caller"
stet new . tool empty > /dev/null
stet add "$package" me/evenbeats

cat > src/main.stet << 'END'
must not panic

import me/evenbeats {
  Counts, Pattern, Request, Rhythm, count_clashes, land_voice, land_voices, place_voice,
  place_voices, shared_cycle, suggest_rotations,
}

fn make_every_call(voices: [Pattern], voice: Pattern, hits: Int, steps: Int, step: Int) {
  rhythm = Rhythm.new(hits, steps, step)
  Log.line("{rhythm} {rhythm.pattern()} {rhythm.is_hit(step)} {rhythm.next_hit(step) is none}")
  Log.line("{Pattern.new(voice.cells)} {voice.steps()} {voice.hits()}")
  Log.line("{voice.is_hit(step)} {voice.next_hit(step) is none}")
  Log.line("{voice.rotated(step)} {voice.gaps()} {voice.merged(rhythm.pattern())}")
  Log.line("{voice.accents(hits, step)} {voice.accent_levels([hits])}")
  Log.line("{voice.fit_voice(hits, step)} {voice.fit_voices([hits])}")
  Log.line("{shared_cycle(voices)} {count_clashes(voices)} {voice.recognize()}")
  Log.line("{voice.suggest_rotation(voices)} {suggest_rotations(voices).rotations}")
  Log.line("{place_voices([Counts { hits, steps }], voices, step)}")
  Log.line("{land_voice(hits, steps, voices, step, step)}")
  Log.line("{land_voices([Request { hits, steps, landing: step }], voices, step)}")
}

fn main() -> u8 {
  [text, hits_text, steps_text, step_text] = Env.args() else return 2
  hits = hits_text.to_int() else return 2
  steps = steps_text.to_int() else return 2
  step = step_text.to_int() else return 2
  kick = Pattern.parse("{text}")
  Console.print("{place_voice(hits, steps, [kick])}")
  make_every_call(List.filled(Env.args().size, kick), kick, hits, steps, step) catch e {
    Log.line("refused: {e}")
  }

  0
}
END

# A new call has to be added to that program.
for name in $(sed -n 's/^pub fn \([A-Za-z]*\.\)\{0,1\}\([a-z_]*\).*/\2/p' "$package"/*.stet); do
  grep -q "$name(" src/main.stet || { echo "the program doesn't call $name"; exit 1; }
done

stet release -o out/caller
test "$(out/caller x.....x...x..... 2 16 1)" = ".x.......x......"
