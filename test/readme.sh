#!/bin/sh
# Runs README.md's examples of walks as a user would, and compares what they print.
set -eu

. test/user_project.sh

# Prints the block in this language from the section whose title begins like this.
block() {
  sed -n "/^## $2/,/^## /p" "$package/README.md" |
    sed -n "/^\`\`\`$1\$/,/^\`\`\`\$/p" | sed '1d;$d'
}

for section in 'Going on' 'Changing the number'; do
  block stet "$section" > src/main.stet
  block text "$section" > "$folder/expected"
  stet run src/main.stet > "$folder/printed"
  diff "$folder/expected" "$folder/printed"
done
