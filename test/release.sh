#!/bin/sh
# Releases programs that say `must not panic`, from a new project that adds the package. Their
# release proves the package's guards again, and can fail where the package's own proof passes.
set -eu

package=$PWD
scratch=$(mktemp -d)
trap 'rm -rf "$scratch"' EXIT

cd "$scratch"
stet new app tool empty
cd app
stet add "$package" forecast/walkforward

# Releases a program whose main has a fortnight of items and a plan, and then the lines on stdin.
release_with_fortnight() {
  cat > src/main.stet <<END
must not panic

import forecast/walkforward { Item, Plan }

const day = 24h

fn on(n: Int) -> Moment { Moment.epoch() + day * n }

fn main() {
  items = List.filled_by(14, n => Item { began: on(n), known: on(n + 1) })
  plan = Plan { training: :rolling(5 * day), test: 2 * day, step: 2 * day, gap: day }
$(cat)
}
END
  stet release
}

# Runs the release, and compares what it prints with stdin.
expect_output() {
  out/main < /dev/null > printed
  diff -u - printed
}

release_with_fortnight <<'END'
  folds = walkforward.split(items, plan, as_of: on(14))
  Console.print("{folds.usable.size}")
END
echo 4 | expect_output

release_with_fortnight <<'END'
  splitter = walkforward.Splitter(items, plan, as_of: on(14))
  for number in 0..splitter.fold_count() {
    fold = splitter.fold(number)
    Console.print("{fold.number}: {fold.status} {fold.test}")
  }
END
expect_output <<'END'
0: usable [6, 7]
1: usable [8, 9]
2: usable [10, 11]
3: usable [12, 13]
4: test_period_open []
END
