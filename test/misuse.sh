#!/bin/sh
# Checks what the compiler lets a caller write, which a test in Stet can't do.
set -eu
mkdir -p tmp

cat > tmp/misuse.stet <<PROGRAM
import linkparts { Link }

fn main() {
  path = "docs/faq.html"
  Console.print(Link.parse("https://h/").segments(path).text())
}
PROGRAM

output=$(stet run tmp/misuse.stet 2>&1) || true
case $output in
  *"error: type-mismatch"*) ;;
  *) echo "segments took a text for a list, and gave: $output"; exit 1 ;;
esac
