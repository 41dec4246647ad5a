#!/bin/sh
# Checks every byte and report of the benchmark's sessions, in an optimized build, on one core and
# on four. Each line has a car and a size's checksums for 32-bit, NV12, YUYV and UYVY frames. The
# first line and the last two are of sessions where widening changes no pixel.
set -eu

folder=$(mktemp -d)
trap 'rm -rf "$folder"' EXIT

cat > "$folder/expected" <<'END'
762111860b6d77ce 3c9ce1d620b2772e 80950f8dfd595fbb d4837044b64d0cb8
98ffa02554d3d19b 98eac10750e97a96 f697736f3d363ef8 63735fdab6e7d099
9a6d0e90d8751d16 f9d4816007b66382 765e7754db1cae3f 7adc3b1d88d502f5
d7649bfcba358af5 23fe7701288a5832 24e13ce7d8768b0c 095f31a87dd0e5e5
2b42a95969433796 02bd975e77108e21 b0ac0309559f0877 b0f402a0876da8a6
d8ff0449e479c2a6 410e0698bbe7f87d a1ed983557fe18ff 604675f9577e47bb
END

stet build bench/sessions.stet -o "$folder/sessions"

# The two run side by side, since most of their time goes to checksums, which use one core.
STET_CORES=1 "$folder/sessions" every-pixel > "$folder/1" &
one_core=$!
status=0
STET_CORES=4 "$folder/sessions" every-pixel > "$folder/4" || status=$?
wait "$one_core"
test "$status" = 0

for cores in 1 4; do
  sed -n 's/.*checksum //p' "$folder/$cores" | paste -d ' ' - - - - | diff "$folder/expected" -
done
