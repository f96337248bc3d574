#!/bin/sh
# Checks, from a project that has added the package, that a result can be read but not built or
# altered, and that the workings are private.
set -eu

package=$PWD
project=$(mktemp -d)
trap 'rm -rf "$project"' EXIT
cd "$project"
stet new . tool empty > /dev/null 2>&1
stet add "$package" local/tiling > /dev/null 2>&1

# Writes a program that has a result called `found`, and then the given line.
write_program() {
  cat > src/main.stet <<END
import local/tiling { Tiling }

fn main() {
  found: Tiling = tiling.tile("abcx".bytes, "abc".bytes, 2, (a, b) => a == b, token => u64(token))
  $1
}
END
}

prints() {
  write_program "$2"
  printed=$(stet run src/main.stet)
  [ "$printed" = "$1" ] || { echo "printed $printed, and not $1: $2"; exit 1; }
}

is_refused() {
  write_program "$1"
  if report=$(stet check 2>&1); then echo "accepted: $1"; exit 1; fi
  echo "$report" | grep -q 'error: private-field:' || { echo "another error: $report"; exit 1; }
}

prints '1 0' 'Console.print("{found.left_unmatched.size} {found.right_unmatched.size}")'
prints '1' 'Tiling { pairs, .. } = found; Console.print("{pairs.size}")'
prints 'true 1' 'same = copy found; Console.print("{same == found} {Set.of([found, same]).size}")'

is_refused '_ = Tiling { pairs: [], left_unmatched: [], right_unmatched: [] }'
is_refused '_ = Tiling { ..found, pairs: [] }'
for field in pairs left_unmatched right_unmatched; do
  is_refused "var mine = copy found; mine.$field.clear()"
done

# The modules that do the work can't be imported.
printf 'import local/tiling/src/board\n\nfn main() { _ = board.Board.new(0, 0) }\n' > src/main.stet
stet check 2>&1 | grep -q 'error: unknown-module:' || { echo "imported a private module"; exit 1; }
