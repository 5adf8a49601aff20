#!/bin/sh
# Releases a program that must not panic, which adds this package as a user's would.
set -e
package=$(pwd)
caller=$(mktemp -d)
trap 'rm -rf "$caller"' EXIT
cd "$caller"
stet new . tool empty > /dev/null
stet add "$package" me/evenbeats

cat > src/main.stet << 'END'
must not panic

import me/evenbeats { Pattern, place_voice }

fn main() {
  Console.print("{place_voice(2, 16, [Pattern.parse("x.....x...x.....")])}")
}
END

stet release -o out/caller
test "$(out/caller)" = ".x.......x......"
