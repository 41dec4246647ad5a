#!/bin/sh
# Checks every pixel and report of the benchmark's sessions, in an optimized build. The first
# checksum and the last two are of sessions where widening changes no pixel.
set -eu

folder=$(mktemp -d)
trap 'rm -rf "$folder"' EXIT

cat > "$folder/expected" <<'END'
762111860b6d77ce
98ffa02554d3d19b
9a6d0e90d8751d16
d7649bfcba358af5
2b42a95969433796
d8ff0449e479c2a6
END

stet build bench/sessions.stet -o "$folder/sessions"
for cores in 1 4; do
  STET_CORES=$cores "$folder/sessions" every-pixel > "$folder/output"
  sed -n 's/.*checksum //p' "$folder/output" | diff "$folder/expected" -
done
