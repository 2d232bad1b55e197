#!/bin/sh
# Tests the output and exit codes of the built program, $PROGRAM.
set -e

scratch=$(mktemp -d)
trap 'rm -r "$scratch"' EXIT
cd "$scratch"

# Runs a command, saves what it prints in the files out and err, and checks its exit code.
expect_exit() {
  expected_code=$1
  shift
  code=0
  "$@" > out 2> err || code=$?
  if [ "$code" != "$expected_code" ]; then
    echo "$*: expected exit code $expected_code, but got $code: $(cat err)"
    exit 1
  fi
}

expect_text() {
  grep -qF -- "$2" "$1" || { echo "expected '$2' in $1, but got: $(cat "$1")"; exit 1; }
}

cat > plan.json <<'END'
{
  "length_seconds": 300,
  "groups": [{"name": "Red", "seats": 2}, {"name": "Blue", "seats": 1}],
  "agenda": [{"title": "Budget"}]
}
END
expect_exit 0 "$PROGRAM" plan.json --json
expect_text out '"remaining": 200'

echo '{' > broken.json
expect_exit 1 "$PROGRAM" broken.json
expect_text err 'plan:'

expect_exit 2 "$PROGRAM" missing
expect_text err 'no such file or folder'

expect_exit 0 "$PROGRAM" --help
expect_text out usage
