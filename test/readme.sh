#!/bin/sh
# Runs README.md's example as a user would, in a project that adds this package.
set -eu
package=$PWD
project=$(mktemp -d)
trap 'rm -rf "$project"' EXIT
cd "$project"
stet new . tool empty > /dev/null
stet add "$package" local/marshal > /dev/null

sed -n '/^```stet$/,/^```$/p' "$package/README.md" | grep -v '^```' > example
grep -qF '[3, buffer, 8]' example

# Expects it to print $2 when it packs the arguments $1.
check() {
  sed "s/\[3, buffer, 8\]/[$1]/" example > src/main.stet
  printed=$(stet run src/main.stet)
  if [ "$printed" != "$2" ]; then
    echo "with $1, the example printed \"$printed\" and not \"$2\""
    exit 1
  fi
}

check "3, buffer, 8" "5 hello..."
check "3, buffer, 2" "2 he......"
check "3, buffer, 0" "0 ........"

# The package passes a null buffer's length unchecked.
for length in "Int.min_value()" -1 0 1 8 "Int.max_value()"; do
  check "3, 0, $length" "-1 ........"
done
