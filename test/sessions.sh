#!/bin/sh
# Checks every pixel and report of the benchmark's sessions, in an optimized build. The checksums
# are those that the package gave before it was tuned.
set -eu

folder=$(mktemp -d)
trap 'rm -rf "$folder"' EXIT

cat > "$folder/expected" <<'END'
762111860b6d77ce
34415eece12b5bad
826370162ae78ac3
552d9c36878b4a4c
2b42a95969433796
d8ff0449e479c2a6
END

stet build bench/sessions.stet -o "$folder/sessions"
for cores in 1 4; do
  STET_CORES=$cores "$folder/sessions" every-pixel > "$folder/output"
  sed -n 's/.*checksum //p' "$folder/output" | diff "$folder/expected" -
done
