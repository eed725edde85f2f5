#!/bin/sh
# Tests the output and exit codes of the built program, $PROGRAM. It runs in an empty folder.
set -eu

# Runs a command, saves what it prints in the files out and err, and checks its exit code.
expect_exit() {
  expected_code=$1
  shift
  code=0
  "$@" > out 2> err || code=$?
  if [ "$code" != "$expected_code" ]; then
    echo "$*: expected exit code $expected_code, but got $code: $(cat err)"
    exit 1
  fi
}

expect_text() {
  grep -qF -- "$2" "$1" || { echo "expected '$2' in $1, but got: $(cat "$1")"; exit 1; }
}

examples=$(dirname "$0")/../examples

expect_exit 0 "$PROGRAM" check "$examples/plan.hc"
expect_text out 'match the model exactly'

# This catches any change to the bytes that `build` writes. Update it only if the change is meant.
expect_exit 0 "$PROGRAM" build "$examples/plan.hc" -o plan.xlsx
expect_exit 0 cksum plan.xlsx
expect_text out '3173875820 121429'

# The model in the README is its first fenced block.
awk '/^```/ { if (seen++) exit; next } seen' "$examples/../README.md" > readme.hc
expect_exit 0 "$PROGRAM" build readme.hc -o readme.xlsx
expect_text out 'readme.xlsx: 81 inputs'

# The new model can't replace a file that's read, under any of its names.
cp readme.xlsx returned.xlsx
ln returned.xlsx hard-link
ln -s readme.hc soft-link
for name in hard-link soft-link; do
  expect_exit 2 "$PROGRAM" collect readme.hc returned.xlsx --sent readme.xlsx -o "$name"
  expect_text err 'would overwrite'
done

for name in . missing/new.hc readme.hc/new.hc; do
  expect_exit 3 "$PROGRAM" collect readme.hc returned.xlsx --sent readme.xlsx -o "$name"
done

expect_exit 0 "$PROGRAM" collect readme.hc returned.xlsx --sent=readme.xlsx -o new.hc
cmp readme.hc new.hc

printf 'a = b\n' > bad.hc
expect_exit 1 "$PROGRAM" check bad.hc
expect_text err 'bad.hc:1:5:'

expect_exit 2 "$PROGRAM" check missing
expect_text err 'no such file or folder'

expect_exit 0 "$PROGRAM" --help
expect_text out usage

# A mistyped year makes billions of entries, which have to be refused without making them.
write_plan_until() {
  echo "departments $(seq -s ', ' -f 'T%g' 1000)"
  echo "grades $(seq -s ', ' -f 'G%g' 1000)"
  echo "months 2027-01 .. $1"
  echo 'input hires[department, grade, month] = 0'
} > huge.hc

write_plan_until 9027-12
expect_exit 1 "$PROGRAM" check huge.hc
expect_text err "huge.hc:4:7: \`hires\` goes past a sheet's last column"

write_plan_until 2927-12
expect_exit 1 "$PROGRAM" check huge.hc
expect_text err 'huge.hc:4:7: `hires` takes the workbook over 4 GiB'
