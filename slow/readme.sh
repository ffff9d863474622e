#!/bin/sh
# Follows README.md as a new user would, and fails unless its example prints what it says.
# Run it from the project's top. It's here because the first `stet add` takes minutes.
set -eu

package=$(pwd)
work=$(mktemp -d)
trap 'rm -rf "$work"' EXIT

# Prints the code blocks that are in one language.
blocks() {
  awk -v fence="\`\`\`$1" '/^```/ { is_in = $0 == fence; next } is_in' "$package/README.md"
}

cd "$work"
ln -s "$package" fwswap
eval "$(blocks sh)"
blocks stet > src/main.stet
stet run > "$work/printed"
blocks text | diff - "$work/printed"
