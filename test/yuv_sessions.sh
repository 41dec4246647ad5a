#!/bin/sh
# Checks every byte and report of the benchmark's YUV sessions, in an optimized build. Each line has
# a car and a size's checksums for NV12, YUYV and UYVY.
set -eu

folder=$(mktemp -d)
trap 'rm -rf "$folder"' EXIT

cat > "$folder/expected" <<'END'
3c9ce1d620b2772e 80950f8dfd595fbb d4837044b64d0cb8
98eac10750e97a96 f697736f3d363ef8 63735fdab6e7d099
f9d4816007b66382 765e7754db1cae3f 7adc3b1d88d502f5
23fe7701288a5832 24e13ce7d8768b0c 095f31a87dd0e5e5
02bd975e77108e21 b0ac0309559f0877 b0f402a0876da8a6
410e0698bbe7f87d a1ed983557fe18ff 604675f9577e47bb
END

stet build bench/sessions.stet -o "$folder/sessions"
for cores in 1 4; do
  STET_CORES=$cores "$folder/sessions" every-pixel yuv > "$folder/output"
  sed -n 's/.*checksum //p' "$folder/output" | paste -d ' ' - - - | diff "$folder/expected" -
done
