#!/bin/sh
# Each program in README.md is released as it's shown, and prints the text that's shown after it.

. test/users/release.sh

# block LANGUAGE N
# Prints README.md's Nth code block in that language.
block() {
  awk -v opening="\`\`\`$1" -v wanted="$2" '
    /^```/ { is_wanted = $0 == opening && ++count == wanted; next }
    is_wanted
  ' README.md
}

for n in $(seq "$(grep -c '^```stet$' README.md)"); do
  block stet "$n" | expect_release "example $n" "$(block text "$n")"
done

finish
