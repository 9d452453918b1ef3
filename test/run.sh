#!/bin/sh
# Tests the output and exit codes of the built program, $PROGRAM. It runs in an empty folder.
set -e

# Runs a command, saves what it prints in the files out and err, and checks its exit code.
expect_exit() {
  expected_code=$1
  shift
  code=0
  "$@" > out 2> err || code=$?
  if [ "$code" != "$expected_code" ]; then
    echo "$*: expected exit code $expected_code, but got $code: $(cat err)"
    exit 1
  fi
}

expect_text() {
  grep -qF -- "$2" "$1" || { echo "expected '$2' in $1, but got: $(cat "$1")"; exit 1; }
}

cat > register <<'END'
1850-01-01 found Oberwil + Unterwil
1893-01-01 merge Oberwil + Unterwil -> Wil
END
expect_exit 0 "$PROGRAM" compare register
expect_text out 'On 1850-01-01: Oberwil + Unterwil'

expect_exit 0 "$PROGRAM" compare register -o saved
expect_text saved 'On 1893-01-01: Wil'

expect_exit 0 "$PROGRAM" draw register -o picture.svg
expect_text picture.svg '1 lineage, 1 bracket'

expect_exit 0 "$PROGRAM" trace register wil --back
expect_text out 'Where Wil came from'

expect_exit 0 "$PROGRAM" draw register --trace Oberwil -o picture.svg
expect_text picture.svg 'What became of Oberwil'

# However the register reaches the program, and by whatever name it's the output, it's kept.
cp register copy
ln register hard
ln -s register soft
for output in register hard soft; do
  expect_exit 2 "$PROGRAM" draw register -o "$output"
  expect_exit 2 "$PROGRAM" draw - -o "$output" < register
  cat register | expect_exit 2 "$PROGRAM" draw - -o "$output"
  cat register | expect_exit 2 "$PROGRAM" draw /dev/stdin -o "$output"
  cmp register copy
done

# An output that's a stream is written without being read first.
expect_exit 0 "$PROGRAM" compare register -o /dev/stdout
cmp out saved
"$PROGRAM" compare register -o /dev/stdout | cmp - saved

echo '1900-01-01 rename Oberwil -> Au' >> register
expect_exit 1 "$PROGRAM" compare register
expect_text err 'line 3: Oberwil ended on 1893-01-01'

expect_exit 2 "$PROGRAM" compare missing
expect_text err 'no such file or folder'

expect_exit 0 "$PROGRAM" --help
expect_text out usage
