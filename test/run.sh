#!/bin/sh
# Tests the output and exit codes of the built program, $PROGRAM. It runs in an empty folder.
set -eu

# Runs a command, saves what it prints in the files out and err, and checks its exit code.
expect_exit() {
  expected_code=$1
  shift
  code=0
  "$@" > out 2> err || code=$?
  if [ "$code" != "$expected_code" ]; then
    echo "$*: expected exit code $expected_code, but got $code: $(cat err)"
    exit 1
  fi
}

expect_text() {
  grep -qF -- "$2" "$1" || { echo "expected '$2' in $1, but got: $(cat "$1")"; exit 1; }
}

cat > ball.json <<'END'
{
  "inertia": [[10, 0, 0], [0, 10, 0], [0, 0, 10]],
  "start": 0,
  "initial_rate": [0, 0, 0],
  "noise": [0.01, 0.01, 0.01],
  "theories": []
}
END
printf 'time,x,y,z\n1,0,,0\n2,0,3,0\n' > rates.csv
expect_exit 0 "$PROGRAM" fit ball.json rates.csv --csv
expect_text out 'no fault,,,ruled out,3,2,y,3,0'

expect_exit 2 "$PROGRAM" fit ball.json missing
expect_text err 'no such file or folder'

expect_exit 0 "$PROGRAM" --help
expect_text out usage

# A record in a pipe can only be read once.
printf 'time,x,y,z\n2,0,"3",0\n' | expect_exit 0 "$PROGRAM" fit ball.json /dev/stdin --csv
expect_text out 'no fault,,,ruled out,2,2,y,3,0'

printf 'time,x,y,z\n1,0,0,0\n2,0,3,0' | expect_exit 0 "$PROGRAM" fit ball.json /dev/stdin --csv
expect_text out 'no fault,,,ruled out,3,2,y,3,0'
expect_text err 'line 3 has no line ending, so it may be cut short'

# The names of glitches are part of the output, even on standard error.
sed 's/"theories"/"glitch": {"jump": 0.5, "within": 3}, &/' ball.json > glitch.json
printf 'time,x,y,z\n1,0,0,0\n2,0,3,0\n3,0,0,0\n' > wild.csv
expect_exit 0 "$PROGRAM" fit glitch.json wild.csv --csv
expect_text out 'no fault,,,survives,'
expect_text err 'Set aside: y on line 3, at 2 s.'
if [ -c /dev/full ]; then
  expect_exit 3 sh -c '"$PROGRAM" fit glitch.json wild.csv --csv 2> /dev/full'
fi
