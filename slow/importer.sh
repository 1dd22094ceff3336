#!/bin/sh
# A program that imports the package is told of no panics, and has nothing of ours to prove again.
# It would have to prove every `proved require`, with none of our saved proofs.
# Run this from the package's folder. With an empty cache it takes a minute or two.
set -eu

package=$PWD
project=$(mktemp -d)
trap 'rm -rf "$project"' EXIT
cd "$project"

stet new . tool empty > /dev/null
rm -f src/*.tests
stet add "$package" local/seriation > added.txt 2>&1
if grep -E 'panic|unproved guard' added.txt; then exit 1; fi

# Each of the README's examples is the program in turn, and has to print what the README says.
block() {
  awk -v start="\`\`\`$1" -v wanted="$2" \
    '/^```/ { inside = $0 == start && ++seen == wanted; next } inside' "$package/README.md"
}

for example in 1 2; do
  block stet $example > src/main.stet
  stet prove
  stet run src/main.stet > printed.txt
  block text $example | diff - printed.txt
done
