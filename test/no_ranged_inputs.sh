#!/bin/sh
# A value that breaks its type's `where` panics in the caller's own code, before this package can
# refuse it. So no field or parameter that a user sees may have a type with a `where`.
set -eu

listing=$(stet doc reversing.stet | sed 's|//.*||')
used=$(echo "$listing" | grep -oE '(: \[?|<)[A-Z][A-Za-z0-9]*' | tr -d ':[< ' | sort -u)

# An empty listing mustn't pass.
echo "$used" | grep -qx Lens

for name in $used; do
  case $name in Bool | F64 | Int | List | Text) continue ;; esac

  # The listing may only have an alias of a type, or not have it at all.
  definition=$(echo "$listing" | grep -E "^pub (data|type) $name " | grep -v "\.$name\$" || true)
  if [ -z "$definition" ] || echo "$definition" | grep -qw where; then
    echo "A caller who gives a bad $name could panic: ${definition:-its definition is private}" >&2
    exit 1
  fi
done
