#!/bin/sh
# A text is also a slice of bytes, so a call that takes a list could read one as numbers. Each call
# has to write a text whole, or else not compile with one, which a test in Stet can't check.
set -eu
mkdir -p tmp
status=0

# Runs the call with `text` as each kind of text, and looks for the expected words in the output.
check() {
  for kind in Str Text Slug; do
    cat > tmp/misuse.stet <<PROGRAM
import linkparts

type Slug = Text where it.size > 0

fn main() {
  text: $kind = "faq"
  Console.print(linkparts.Link.parse("https://h/").$1.text() + " ")
}
PROGRAM

    output=$(stet run tmp/misuse.stet 2>&1) || true
    case $output in
      *"$2"*) ;;
      *) echo "$1 with a $kind should give '$2', but gave: $output"; status=1 ;;
    esac
  done
}

check 'segment(text)' 'https://h/faq '
check 'segments([text])' 'https://h/faq '
check 'segments(text)' ': error: '  # From the compiler.
check 'append(linkparts.Template.parse(`{a}`).fill("a", text))' 'https://h/faq '
check 'set("a", text)' 'https://h/?a=faq '
check 'add("a", text)' 'https://h/?a=faq '
check 'set("a", linkparts.Record().field("b", text))' 'https://h/?a%5Bb%5D=faq '
check 'fragment(text)' 'https://h/#faq '
exit $status
