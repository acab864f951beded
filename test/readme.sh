#!/bin/sh
# Follows README.md as a user would: adds the package to a new project, and runs the examples there.
# The code and its output are both read from README.md, so neither can drift.
set -eu

package=$PWD
scratch=$(mktemp -d)
trap 'rm -rf "$scratch"' EXIT

# `block LANGUAGE N` prints the README's Nth fenced block in that language, and fails without one.
block() {
  awk -v language="$1" -v wanted="$2" '
    $0 == "```" { inside = 0 }
    inside { print }
    $0 == "```" language && ++seen == wanted { inside = 1 }
    END { exit seen < wanted }
  ' "$package/README.md" || { echo "README.md has no $1 block number $2" >&2; return 1; }
}

# Runs the project, and compares what it prints with a file.
expect_output() {
  stet run > printed
  diff -u "$1" printed
}

cd "$scratch"
stet new app tool empty
cd app
stet add "$package" forecast/walkforward

block stet 1 > src/main.stet
block text 1 > shown
expect_output shown

block stet 2 > src/main.stet
block text 2 > shown_with_deadline
expect_output shown_with_deadline

# The Splitter example uses the first one's items and plan, so it goes before main's closing brace.
# It should print the same usable folds again.
{ block stet 1 | sed '$d'; block stet 3 | sed 's/^/  /'; echo '}'; } > src/main.stet
{ cat shown; grep '^train on' shown; } > shown_twice
expect_output shown_twice
