#!/bin/sh
# Releases programs that say `must not panic`, from a new project that adds the package. Their
# release proves the package's guards again, and can fail where the package's own proof passes.
set -eu

package=$PWD
scratch=$(mktemp -d)
trap 'rm -rf "$scratch"' EXIT

cd "$scratch"
stet new app tool empty
cd app
stet add "$package" forecast/walkforward

# Releases a program whose main has a fortnight of items and a plan, and then the lines on stdin.
release_with_fortnight() {
  cat > src/main.stet <<END
must not panic

import forecast/walkforward { Item, Plan }

const day = 24h

fn on(n: Int) -> Moment { Moment.epoch() + day * n }

fn main() {
  items = List.filled_by(14, n => Item { began: on(n), known: on(n + 1) })
  plan = Plan { training: :rolling(5 * day), test: 2 * day, step: 2 * day, gap: day }
$(cat)
}
END
  stet release
}

# Runs the release, and compares what it prints with stdin.
expect_output() {
  out/main < /dev/null > printed
  diff -u - printed
}

release_with_fortnight <<'END'
  folds = walkforward.split(items, plan, as_of: on(14))
  Console.print("{folds.usable.size}")
END
echo 4 | expect_output

release_with_fortnight <<'END'
  splitter = walkforward.Splitter(items, plan, as_of: on(14))
  for number in 0..splitter.fold_count() {
    fold = splitter.fold(number)
    Console.print("{fold.number}: {fold.status} {fold.test}")
  }
END
expect_output <<'END'
0: usable [6, 7]
1: usable [8, 9]
2: usable [10, 11]
3: usable [12, 13]
4: test_period_open []
END

# This one calls every public function. Its guards are proved for any items, plan and as_of,
# and any fold that exists, so it's refused if any code that a caller can reach may panic.
cat > src/main.stet <<'END'
must not panic

import forecast/walkforward { Item, Plan, Splitter }

pub fn use_everything(items: [Item], plan: Plan, as_of: Moment?, number: Int) {
  folds = walkforward.split(items, plan, as_of)
  Console.print("{folds.usable.size}")

  splitter = Splitter.new(items, plan, as_of)
  if 0 <= number < splitter.fold_count() {
    fold = splitter.fold(number)
    Console.print("{fold.status} {fold.is_complete()}")
  }
}

fn main() {
  plan = Plan { training: :expanding(1h), test: 1h, step: 1h, gap: 0s }
  use_everything([], plan, none, 0) catch problem { Console.print("{problem}") }
}
END

functions=$(sed -nE 's/^(pub|export) (inline )?fn ([A-Za-z]+\.)?([a-z0-9_]+).*/\4/p' \
  "$package"/*.stet "$package"/promises/*.stet)
for name in ${functions:?}; do
  grep -qF ".$name(" src/main.stet || { echo "use_everything has to call $name" >&2; exit 1; }
done

stet release
