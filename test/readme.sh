#!/bin/sh
# Runs the examples in README.md, and expects just what it shows.
set -e

cd "$(dirname "$0")/.."
library=$(pwd)
scratch=$(mktemp -d)
trap 'rm -rf "$scratch"' EXIT

# Prints the nth block of code in a language.
block() {
  awk -v fence="\`\`\`$1" -v nth="$2" '
    /^```/ { is_inside = $0 == fence && ++seen == nth; next }
    is_inside
  ' "$library/README.md"
}

events_of() { grep '"type"' "$1" | sed 's/^ *//'; }

block json 1 | diff - examples/first.json
events_of examples/severance.json > "$scratch/events"
block json 2 | diff - "$scratch/events"
events_of examples/estate.json > "$scratch/events"
block json 3 | diff - "$scratch/events"

for nth in 1 2 3; do
  arguments=$(block console $nth | sed -n 's|^\$ tmp/vesting ||p')
  "$PROGRAM" $arguments > "$scratch/out"
  block console $nth | tail -n +2 | diff - "$scratch/out"
done

cd "$scratch"
stet new payroll tool empty > /dev/null
cd payroll
stet add "$library" acme/vesting
block stet 1 > src/main.stet
test "$(stet run src/main.stet)" = 2300
