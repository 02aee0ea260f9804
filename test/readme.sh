#!/bin/sh
# Follows README.md from an empty folder, and checks that its two programs print what it shows.
set -eu
package=$PWD
work=$(mktemp -d)
trap 'rm -rf "$work"' EXIT

# Prints the README's nth block in a language.
block() {
  awk -v fence="\`\`\`$1" -v nth="$2" '
    /^```/ { is_inside = $0 == fence && ++seen == nth; next }
    is_inside' "$package/README.md"
}

# Compares the end of what was printed with the nth block of text, which has no trailing spaces.
expect_printed() {
  block text "$1" > ../expected
  test -s ../expected
  tail -n "$(wc -l < ../expected)" ../printed | sed 's/ *$//' | diff ../expected -
}

ln -s "$package" "$work/glowheart"
mkdir "$work/first"
cd "$work/first"

block sh 1 > ../commands
sh -e ../commands > ../printed
expect_printed 1

block stet 1 > src/main.stet
stet run > ../printed
expect_printed 2
