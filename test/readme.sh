#!/bin/sh
# Runs each example in README.md as a newcomer would, in a program that has added the package, and
# compares what it prints with the text block that follows it.
set -eu

package=$(pwd)
scratch=$(mktemp -d)
trap 'rm -rf "$scratch"' EXIT
cd "$scratch"

awk '
  /^```stet/ { examples++; file = examples ".example"; next }
  /^```text/ { file = examples ".expected"; next }
  /^```/ { file = ""; next }
  file { print > file }
' "$package/README.md"

stet new program tool empty
cd program
stet add "$package" retro/pacer
for example in ../*.example; do
  cp "$example" src/main.stet
  stet run src/main.stet > ../printed
  diff "${example%.example}.expected" ../printed
done
