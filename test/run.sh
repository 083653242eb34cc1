#!/bin/sh
# Tests the output and exit codes of the built program, $PROGRAM. It runs in an empty folder.
set -eu

# Runs a command, saves what it prints in the files out and err, and checks its exit code.
expect_exit() {
  expected_code=$1
  shift
  code=0
  "$@" > out 2> err || code=$?
  if [ "$code" != "$expected_code" ]; then
    echo "$*: expected exit code $expected_code, but got $code: $(cat err)"
    exit 1
  fi
}

expect_text() {
  grep -qF -- "$2" "$1" || { echo "expected '$2' in $1, but got: $(cat "$1")"; exit 1; }
}

examples=$(dirname "$0")/../examples

# Prints the indented block of README.md that runs from one line to another.
readme_block() {
  sed -n "/^    $1/,/^    $2/p" "$examples/../README.md" | sed 's/^    //'
}

expect_exit 0 "$PROGRAM" "$examples/first-turns.txt"
readme_block 'name First turns' 'heights 0 0 0' | diff - "$examples/first-turns.txt"
readme_block 'First turns' 'The planner wins' | diff - out

expect_exit 0 "$PROGRAM" "$examples/club-hill.txt"
expect_text out 'The planner finished in 17.11 s'
expect_text out 'The aimer finished in 20.54 s'
expect_text out 'The planner wins by 3.43 s'

expect_exit 2 "$PROGRAM" missing
expect_text err 'no such file or folder'

expect_exit 0 "$PROGRAM" --help
expect_text out usage

# A sheet can't replace the course or the animation under another name, even before it's there.
mkdir links
cd links
cp "$examples/hairpin.txt" course
ln course hard
ln -s course soft
ln -s race.svg dangling
ln -s dangling chained
ln -s . here
for name in hard soft dangling chained here/race.svg "$PWD/race.svg"; do
  expect_exit 2 "$PROGRAM" course --lesson "$name"
  expect_text err 'the sheet would replace'
done
expect_exit 2 "$PROGRAM" course --lesson race.svg -o chained
cmp course "$examples/hairpin.txt"
test ! -e race.svg
