#!/bin/sh
# Runs README.md's example of a whole walk as a user would, and compares what it prints.
set -eu

package=$PWD
folder=$(mktemp -d)
trap 'rm -rf "$folder"' EXIT

# Prints the block in this language from the section on going on.
block() {
  sed -n '/^## Going on/,/^## How good/p' "$package/README.md" |
    sed -n "/^\`\`\`$1\$/,/^\`\`\`\$/p" | sed '1d;$d'
}

stet new "$folder/user" tool empty
cd "$folder/user"
stet add "$package" local/snapwalk

block stet > src/main.stet
block text > "$folder/expected"
stet run src/main.stet > "$folder/printed"
diff "$folder/expected" "$folder/printed"
