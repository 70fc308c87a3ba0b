#!/bin/sh
# Runs README.md's examples of walks as a user would, and compares what they print.
set -eu

package=$PWD
folder=$(mktemp -d)
trap 'rm -rf "$folder"' EXIT

# Prints the block in this language from the section whose title begins like this.
block() {
  sed -n "/^## $2/,/^## /p" "$package/README.md" |
    sed -n "/^\`\`\`$1\$/,/^\`\`\`\$/p" | sed '1d;$d'
}

stet new "$folder/user" tool empty
cd "$folder/user"
stet add "$package" local/snapwalk

for section in 'Going on' 'Changing the number'; do
  block stet "$section" > src/main.stet
  block text "$section" > "$folder/expected"
  stet run src/main.stet > "$folder/printed"
  diff "$folder/expected" "$folder/printed"
done
