#!/bin/sh
# Checks that another project can add the package and call it. The other tests all run inside this
# project, where an import that starts at its root still works.

set -e
package=$PWD
project=$(mktemp -d)
trap 'rm -rf "$project"' EXIT

cd "$project"
stet new user tool empty
cd user

# These run beside large.stet, so they give way to the jobs that it times.
nice -n 19 stet add "$package" local/sheetfit
cat > src/main.stet <<'END'
import local/sheetfit { Dimensions, Job, fit }

fn main() {
  job = Job { sheet: Dimensions { width: 5, height: 5 }, item: Dimensions { width: 3, height: 2 } }
  Console.print("{fit(job).pattern.count()}")
}
END
test "$(nice -n 19 stet run)" = 4
