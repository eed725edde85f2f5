#!/bin/sh
# Runs the commands in README.md's console blocks, and checks that they print what it shows.
set -eu

project=$(dirname "$0")/..
mkdir examples tmp
cp "$project/examples/plan.hc" examples/
ln -s "$PROGRAM" tmp/main

awk '/^```/ { is_console = ($0 == "```console"); next } is_console' "$project/README.md" > shown
sed -n 's/^\$ //p' shown > commands
grep -q ' collect ' commands

while IFS= read -r command; do
  printf '$ %s\n' "$command"
  sh -c "$command" 2>&1 || echo "exit code $?"
done < commands > printed

diff shown printed
