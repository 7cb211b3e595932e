#!/bin/sh
# Proves and runs README.md's sample in a new project. An importer proves some of the package's
# claims again, without proofs/found/, so a proof that only just passes here can fail there.
set -e
package=$PWD
work=$(mktemp -d)
trap 'rm -rf "$work"' EXIT

# Prints the README's code block that's in this language.
sample() {
  awk -v fence="\`\`\`$1" '$0 == "```" { on = 0 } on; $0 == fence { on = 1 }' "$package/README.md"
}

stet new "$work/game" tool empty
cd "$work/game"
stet add "$package" games/airtight
sample stet > src/main.stet
stet prove
stet run src/main.stet > "$work/printed"
sample text | diff - "$work/printed"
