#!/bin/sh
# Runs the commands of README.md's first session, and checks that they print what it shows.
set -eu

vocab() { "$PROGRAM" "$@"; }

awk '/^```/ { is_shown = $0 == "```console"; next } is_shown' "$(dirname "$0")/../README.md" > shown
grep -q '^\$ vocab list' shown

sed -n 's/^\$ //p' shown | while IFS= read -r command; do
  printf '$ %s\n' "$command"
  eval "$command"
done > printed 2>&1
diff shown printed
