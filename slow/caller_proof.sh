#!/bin/sh
# Checks that another project can prove that its own calls of the package never panic. The package's
# own proof of that is for Int tokens, and can pass when this one doesn't.
# Run it from the package's folder. It takes minutes of processor time, so it isn't in test/.
set -eu

package=$PWD
project=$(mktemp -d)
trap 'rm -rf "$project"' EXIT
cd "$project"
stet new . tool empty > /dev/null 2>&1
stet add "$package" local/tiling > /dev/null 2>&1

cat > src/main.stet <<'STET'
import fnv
import local/tiling

pub fn score(before: [Str], after: [Str]) -> F64 {
  require after.size < 1 << 32
  claim never panics

  found = tiling.tile(before, after, 2, (a, b) => a == b, word => fnv.hash_64(word))
  _ = found.account(gap: 1, margin: 1)
  found.similarity()
}

fn main() { Console.print("{score(["a", "b"], ["a", "b"])}") }
STET

stet prove --thorough
