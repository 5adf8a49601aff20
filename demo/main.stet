// Builds a drum groove, untangles some blinking lights, and looks at two traditional rhythms.

import evenbeats {
  Counts, Pattern, Rhythm, Stretch, count_clashes, place_voices, suggest_rotations,
}

fn show(label: Str, row: Str) { Console.print("  {label.pad_end(7)}{row}") }

fn show_groove() {
  Console.print("A groove whose voices never share a step (# and X are accents)")
  kick = Rhythm(5, 16).pattern()
  snare = kick.fit_voice(2, rotation: 3)
  hat = kick.merged(snare).fit_voice(7)
  show("kick", "{kick}")
  show("snare", "{snare}")
  show("hat", hat.accent_levels([3, 1]).map(level => [".", "x", "X", "#"][level]).join(""))
}

fn show_placing() {
  Console.print("\nA 12-step bell and a 16-step clap, placed around an 8-step kick")
  kick = Rhythm(1, 8).pattern()
  voices = place_voices([Counts { hits: 3, steps: 12 }, Counts { hits: 5, steps: 16 }], [kick])
  show("kick", "{kick}".repeat(6))
  show("bell", "{voices[0]}".repeat(4))
  show("clap", "{voices[1]}".repeat(3))
}

fn show_lights() {
  lights = [Rhythm(4, 16).pattern(), Rhythm(3, 12).pattern(), Rhythm(3, 8).pattern()]
  arrangement = suggest_rotations(lights)
  before = count_clashes(lights)
  after = count_clashes(arrangement.voices)
  Console.print("\nThree lights, rotated from {before} clashes to {after}")
  for index, light in arrangement.voices { show("by {arrangement.rotations[index]}", "{light}") }
}

fn show_duty_cycle() {
  from = 1_000_000_000_000_000_000
  Console.print("\nA pump that runs on 7 of every 86,400 seconds")
  if Rhythm(7, 86_400).next_hit(from) is some(hit) {
    Console.print("  From second {from.with_commas()} it waits {(hit - from).with_commas()} more.")
  }
}

// Marks a stretch's steps, to go under a pattern that has this many.
fn underline(stretch: Stretch, length: Int, steps: Int) -> Text {
  List
    .filled_by(steps, step => {
      if (step - stretch.start).floor_mod(steps) < length { "^" } else { " " }
    })
    .join("")
    .trim_end()
}

fn show_recognition(name: Str, text: Str) {
  pattern = Pattern.parse(text)
  match pattern.recognize() {
    :even(rhythm) => {
      Console.print("\n{name} is {rhythm}")
      show("", text)
    }
    :uneven(imbalance) => {
      Console.print("\n{name} is uneven")
      show("", text)
      for stretch in [imbalance.fuller, imbalance.emptier] {
        show(stretch.hits.with_noun("hit"), underline(stretch, imbalance.length, pattern.steps()))
      }
    }
  }
}

fn main() {
  show_groove()
  show_placing()
  show_lights()
  show_duty_cycle()
  show_recognition("The cinquillo", "x.xx.xx.")
  show_recognition("The son clave", "x..x..x...x.x...")
}
