#!/bin/sh
# `must not panic` leaves a `require` to the caller, so nothing that a user can call may have one.
# That includes each `pub` method of a type in core/ that reversing.stet gives an alias to.
set -eu

calls=$(stet doc reversing.stet | sed 's|//.*||')

# An empty listing mustn't pass.
echo "$calls" | grep -q 'pub fn Overlay.mark'

if echo "$calls" | grep -w require; then
  echo "A caller who breaks that \`require\` would panic." >&2
  exit 1
fi
