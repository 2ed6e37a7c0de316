#!/bin/sh
# Checks that a program which imports the package can't pair a pattern's blocks with another job.

mkdir -p tmp
program=tmp/misuse.stet
trap 'rm -f "$program"' EXIT

# Checks a program that ends with the given line.
check() {
  cat > "$program" <<END
import sheetfit

fn main() {
  size = sheetfit.Dimensions { width: 3, height: 2 }
  job = sheetfit.Job { sheet: size, item: size }
  var pattern = sheetfit.fit(job).pattern
  pattern = pattern.mirrored(:both)
  $1
}
END
  stet check "$program" 2>&1
}

# The error has to be about privacy, so that a slip in the line doesn't count.
expect_refused() {
  if report=$(check "$1") || ! echo "$report" | grep -Eq 'error: (private|not-public)'; then
    printf 'Not refused as private: %s\n%s\n' "$1" "$report"
    exit 1
  fi
}

check 'Console.print("{pattern.copy_at(0, 0, 0).x}")' || exit 1
expect_refused 'pattern.job = sheetfit.Job { ..job, may_turn: false }'
expect_refused 'pattern = sheetfit.Pattern { job, blocks: pattern.blocks }'
expect_refused 'Console.print("{pattern.blocks[0].copy_at(job, 0, 0).x}")'
