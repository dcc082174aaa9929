#!/bin/sh
# Adds the package to new programs, as README.md says, and releases and runs each of them.

set -eu
package=$PWD
work=$(mktemp -d)
trap 'rm -rf "$work"' EXIT

# Prints a block of README.md, given its language and its number among the blocks in that language.
readme_block() {
  awk -v fence="\`\`\`$1" -v wanted="$2" '
    /^```/ { is_inside = $0 == fence && ++seen == wanted; next }
    is_inside
  ' "$package/README.md"
}

# Takes a program's name and what it should print. Its source is on standard input.
check_release() (
  cat > "$work/$1.stet"
  stet new "$work/$1" tool empty
  cd "$work/$1"
  stet add "$package" local/turtle
  mv "$work/$1.stet" src/main.stet
  stet release
  out/main > printed.txt
  echo "$2" | diff - printed.txt
)

for number in $(seq "$(grep -c '^```stet' README.md)"); do
  readme_block stet "$number" | check_release "example_$number" "$(readme_block text "$number")"
done

check_release every_call done < test/helpers/every_call.txt
