#!/bin/sh
# Tests the output and exit codes of the built program, $PROGRAM. It runs in an empty folder.
set -eu

# Runs a command, saves what it prints in the files out and err, and checks its exit code.
expect_exit() {
  expected_code=$1
  shift
  code=0
  "$@" > out 2> err || code=$?
  if [ "$code" != "$expected_code" ]; then
    echo "$*: expected exit code $expected_code, but got $code: $(cat err)"
    exit 1
  fi
}

expect_text() {
  grep -qF -- "$2" "$1" || { echo "expected '$2' in $1, but got: $(cat "$1")"; exit 1; }
}

cat > trip <<END
postcard Edinburgh
  at     55.95 -3.19
  posted 2027-03-02 09:00 +00:00
stop Lisbon
  at     38.72 -9.14
  mail   4d
  arrive 2027-03-01 14:00 +00:00
END

expect_exit 0 "$PROGRAM" trip -o film.svg
expect_text film.svg '</svg>'

expect_exit 0 "$PROGRAM" trip --log
expect_text out '2027-03-06 09:00 UTC  She gets the card in Lisbon: 4 days after posting'

# However the itinerary comes in, and whatever --out calls it, it's kept. A simulated standard input
# can't be a file, so this is tried here.
by_name() { "$PROGRAM" trip "$@"; }
by_redirection() { "$PROGRAM" "$@" < trip; }
by_pipe() { cat trip | "$PROGRAM" "$@"; }
by_named_pipe() { cat trip | "$PROGRAM" /dev/stdin "$@"; }

cp trip original
ln -s trip link
for way in by_name by_redirection by_pipe by_named_pipe; do
  for name in trip ./trip link; do
    expect_exit 3 "$way" -o "$name"
    expect_text err '--out is the itinerary'
    cmp trip original
  done
done

echo old > other.svg
tr a b < trip > same-size.svg
for name in other.svg same-size.svg new.svg; do
  expect_exit 0 "$PROGRAM" -o "$name" < trip
  cmp "$name" film.svg
done

expect_exit 2 "$PROGRAM" missing
expect_text err 'no such file or folder'

expect_exit 0 "$PROGRAM" --help
expect_text out usage
