#!/bin/sh
# Checks that a caller's library for another language can pass the package's answers wherever it
# could pass its own records.
set -eu

package=$PWD
project=$(mktemp -d)
trap 'rm -rf "$project"' EXIT
cd "$project"
stet new . package empty --name passages > /dev/null 2>&1
stet add "$package" local/tiling > /dev/null 2>&1

cat > passages.stet <<'END'
pub module

import local/tiling { Account, Move, Pair, Span, Step, Tiling }

export fn pairs(left: [Int], right: [Int]) -> List<Pair> { compare(left, right).pairs }

export fn added(left: [Int], right: [Int]) -> List<Span> { compare(left, right).right_unmatched }

export fn changes(left: [Int], right: [Int]) -> Account { compare(left, right).account(0) }

// Each of the package's records goes in and comes out, inside one of the caller's.
pub data Report { pair: Pair, span: Span?, account: Account, move: Move, steps: List<Step> }

export fn echo(report: Report) -> Report { report }

fn compare(left: [Int], right: [Int]) -> Tiling {
  tiling.tile(left, right, 2, (a, b) => a == b, token => u64.wrap(token))
}
END

stet check passages.stet --lib python,rust,go,c,js,wasm,swift,kotlin
stet build passages.stet --lib rust -o dist/rust
stet build passages.stet --lib python -o dist/python
python3 -m zipfile -e dist/python/*.whl unpacked

PYTHONPATH=unpacked python3 - <<'END'
from stet_passages import Pair, Report, Span, added, changes, echo, pairs

left, right = [1, 2, 3, 4, 5], [4, 5, 9, 1, 2, 3]
assert pairs(left, right) == [Pair(left=0, right=3, size=3), Pair(left=3, right=0, size=2)]
assert added(left, right) == [Span(start=2, end=3)]

account = changes(left, right)
[move] = account.moves
assert (move.left, move.right) == (Span(start=3, end=5), Span(start=0, end=2))

report = Report(
    pair=pairs(left, right)[0], span=move.left, account=account, move=move, steps=account.steps
)
assert echo(report) == report
END
