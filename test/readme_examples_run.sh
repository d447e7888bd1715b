#!/bin/sh
# Runs each of README.md's examples as it's shown, in a project that has added the package as
# README.md says to. Each has to print just the text that follows it.
set -eu
package=$(pwd)
project=$(mktemp -d)
trap 'rm -rf "$project"' EXIT
cd "$project"
stet new . tool empty
stet add "$package" tools/regroup

awk '
  /^```stet$/ { file = "example" ++count ".code"; next }
  /^```text$/ { file = "example" count ".expected"; next }
  /^```$/ { file = "" }
  file { print > file }
' "$package/README.md"

for code in example*.code; do
  cp "$code" src/main.stet
  stet run src/main.stet > printed
  diff "${code%.code}.expected" printed
done
