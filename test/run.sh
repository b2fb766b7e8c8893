#!/bin/sh
# Tests the output and exit codes of the built program, $PROGRAM. It runs in an empty folder.
set -eu

# Runs a command, saves what it prints in the files out and err, and checks its exit code.
expect_exit() {
  expected_code=$1
  shift
  code=0
  "$@" > out 2> err || code=$?
  if [ "$code" != "$expected_code" ]; then
    echo "$*: expected exit code $expected_code, but got $code: $(cat err)"
    exit 1
  fi
}

expect_text() {
  grep -qF -- "$2" "$1" || { echo "expected '$2' in $1, but got: $(cat "$1")"; exit 1; }
}

# Word exports Windows-1252, where the byte 222 (in octal) is a curly apostrophe.
printf '<h4>Claim</h4><p>Li 19<p><span style="background:lime">It can</span>\222t <mark>work</mark>' > in
expect_exit 0 "$PROGRAM" in
expect_text out '> It can work'

# A full disk mustn't pass for a complete report.
if [ -w /dev/full ]; then
  expect_exit 3 sh -c '"$PROGRAM" in > /dev/full'
  expect_text err 'the output is incomplete'
fi

# A damaged file is refused at once, however much of it is unfinished.
{ printf '<h4>Claim</h4>'; yes '<a ' | head -n 40000; } > damaged
expect_exit 2 timeout 20 "$PROGRAM" damaged

expect_exit 2 "$PROGRAM" missing
expect_text err 'no such file or folder'

expect_exit 0 "$PROGRAM" --help
expect_text out usage
expect_text out '--ignore TEXT'
