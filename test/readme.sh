#!/bin/sh
# Runs each of README.md's examples, and compares what it prints with the text that follows it.
set -eu

mkdir -p tmp
folder=$(mktemp -d tmp/readme.XXXXXX)
trap 'rm -rf "$folder"' EXIT

# Inside the package, its name has no scope.
sed 's|^import dash/reversing|import reversing|' README.md | awk -v folder="$folder" '
  /^```stet$/ { count += 1; file = folder "/example" count ".stet"; next }
  /^```text$/ { file = folder "/example" count ".txt"; next }
  /^```$/ { file = ""; next }
  file != "" { print > file }
'

# A README with no examples mustn't pass.
test -f "$folder/example1.stet"

for example in "$folder"/*.stet; do
  stet run "$example" > "$folder/output"
  diff "${example%.stet}.txt" "$folder/output"
done
