#!/bin/sh
# Checks that the built program prints the report that README.md shows.
set -eu

project=$(dirname "$0")/..
sed -n '/^```text$/,/^```$/p' "$project/README.md" | grep -v '^```' > expected
"$PROGRAM" "$project/example/rules.json" "$project/example/history.json" --as-of 2026-06-15 > actual
diff expected actual
