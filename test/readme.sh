#!/bin/sh
# Follows README.md as a newcomer would. Its first program has to print just what it shows, and its
# other examples have to run at the end of that program.
set -e

package=$(pwd)
folder=$(mktemp -d)
trap 'rm -r "$folder"' EXIT

# Prints README.md's blocks in a language, from the nth to the mth.
blocks() {
  awk -v fence="\`\`\`$1" -v from="$2" -v to="$3" '
    /^```/ { is_inside = $0 == fence; n += is_inside; next }
    is_inside && from <= n && n <= to
  ' "$package/README.md"
}

cd "$folder"
stet new first tool empty
cd first
stet add "$package" studio/automix

blocks stet 1 1 > src/main.stet
stet run > "$folder/printed"
blocks text 1 1 | diff - "$folder/printed"

{
  blocks stet 1 1 | sed '$d'
  { echo "blocks = [tracks]"; blocks stet 2 99; } | sed 's/^./  &/'
  echo "}"
} > src/main.stet
stet run
