#!/bin/sh
# Runs README.md's first example, and compares what it prints with the lines shown below it.
set -eu
mkdir -p tmp

# Prints README.md's first block of code in this language.
first_block() {
  awk -v fence='```' -v language="$1" '
    inside && $0 == fence { exit }
    inside { print }
    $0 == fence language { inside = 1 }
  ' README.md
}

# Inside its own folder, the package has no scope.
first_block stet | sed 's|^import web/linkparts|import linkparts|' > tmp/readme.stet
stet run tmp/readme.stet > tmp/readme.out
first_block text | diff - tmp/readme.out
