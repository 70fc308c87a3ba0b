#!/bin/sh
# Runs each of README.md's examples as a user would, and compares what it prints with the text block
# that follows it.
set -eu

. test/user_project.sh

awk -v folder="$folder" '
  /^```stet$/ { file = folder "/" ++examples ".stet"; next }
  /^```text$/ { file = folder "/" examples ".txt"; next }
  /^```$/     { file = "" }
  file        { print > file }
' "$package/README.md"

for example in "$folder"/*.stet; do
  cp "$example" src/main.stet
  stet run src/main.stet > "$folder/printed"
  diff "${example%.stet}.txt" "$folder/printed"
done
