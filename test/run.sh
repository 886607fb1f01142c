#!/bin/sh
# Tests the output and exit codes of the built program, $PROGRAM. It runs in an empty folder.
set -eu
examples=$(dirname "$0")/../examples

# Runs a command, saves what it prints in the files out and err, and checks its exit code.
expect_exit() {
  expected_code=$1
  shift
  code=0
  "$@" > out 2> err || code=$?
  if [ "$code" != "$expected_code" ]; then
    echo "$*: expected exit code $expected_code, but got $code: $(cat err)"
    exit 1
  fi
}

expect_text() {
  grep -qF -- "$2" "$1" || { echo "expected '$2' in $1, but got: $(cat "$1")"; exit 1; }
}

expect_exit 0 "$PROGRAM" "$examples/periscope.json"
expect_text out 'Rotation:     90.000°'

sed 's/-45/45/' "$examples/periscope.json" > turned.json
expect_exit 1 "$PROGRAM" turned.json
expect_text out 'Stopped at mirror 2'

expect_exit 2 "$PROGRAM" missing
expect_text err 'no such file or folder'

# However the layout is read, and by whatever name --svg reaches it, it's left as it was.
cp "$examples/periscope.json" mine.json
ln -s mine.json soft.json
ln mine.json hard.json
for drawing in mine.json ./mine.json soft.json hard.json; do
  for reading in '"$PROGRAM" mine.json' '"$PROGRAM" soft.json' '"$PROGRAM" < mine.json' \
    '"$PROGRAM" <> mine.json' 'cat mine.json | "$PROGRAM"' 'cat mine.json | "$PROGRAM" /dev/stdin'
  do
    expect_exit 2 sh -c "$reading --svg $drawing"
    expect_text err 'would overwrite the layout'
    cmp "$drawing" "$examples/periscope.json"
  done
done

# Pipes and devices are written to, and so is a stream that adds to a file.
mkfifo pipe
timeout 20 cat pipe > piped.svg &
expect_exit 0 "$PROGRAM" mine.json --svg pipe
wait
expect_text piped.svg '</svg>'
expect_exit 0 "$PROGRAM" mine.json --svg /dev/null
expect_exit 0 "$PROGRAM" mine.json --svg /dev/stdout
expect_text out '</svg>'
for stream in '/dev/stdout >> log' '/dev/stderr 2>> log'; do
  echo earlier > log
  expect_exit 0 sh -c "\"\$PROGRAM\" mine.json --svg $stream"
  expect_text log earlier
  expect_text log '</svg>'
done

# Any other file is replaced, even one of the layout's size.
tr '[:print:]' x < mine.json > other.svg
expect_exit 0 "$PROGRAM" --svg other.svg < mine.json
expect_text other.svg '</svg>'

# This pipe's reader has already gone.
expect_exit 141 python3 -c '
import os, subprocess, sys
reader, writer = os.pipe()
os.close(reader)
code = subprocess.call(sys.argv[1:], stdout=writer)
sys.exit(code if code >= 0 else 128 - code)' "$PROGRAM" "$examples/periscope.json"
test ! -s err

# Every write to /dev/full fails, on a system that has it.
if [ -c /dev/full ]; then
  expect_exit 3 sh -c '"$PROGRAM" "$1" > /dev/full' sh "$examples/periscope.json"
  expect_text err 'the report is incomplete'
fi
