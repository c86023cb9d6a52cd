#!/bin/sh
# Tests the output and exit codes of the built program, $PROGRAM. It runs in an empty folder.
set -eu

# Runs a command, saves what it prints in the files out and err, and checks its exit code.
expect_exit() {
  expected_code=$1
  shift
  code=0
  "$@" > out 2> err || code=$?
  if [ "$code" != "$expected_code" ]; then
    echo "$*: expected exit code $expected_code, but got $code: $(cat err)"
    exit 1
  fi
}

expect_text() {
  grep -qF -- "$2" "$1" || { echo "expected '$2' in $1, but got: $(cat "$1")"; exit 1; }
}

cat > trip <<END
postcard Edinburgh
  at     55.95 -3.19
  posted 2027-03-02 09:00 +00:00
stop Lisbon
  at     38.72 -9.14
  mail   4d
  arrive 2027-03-01 14:00 +00:00
END

expect_exit 0 "$PROGRAM" trip -o film.svg
expect_text film.svg '</svg>'

expect_exit 0 "$PROGRAM" trip --log
expect_text out '2027-03-06 09:00 UTC  She gets the card in Lisbon: 4 days after posting'

# An itinerary is kept, whatever was read and whatever --out calls it. A simulated standard input
# can't be a file, so this is tried here.
by_name() { "$PROGRAM" trip "$@"; }
by_redirection() { "$PROGRAM" "$@" < trip; }
by_pipe() { cat trip | "$PROGRAM" "$@"; }
by_named_pipe() { cat trip | "$PROGRAM" /dev/stdin "$@"; }
edited() { sed s/4d/5d/ trip | "$PROGRAM" "$@"; }
another() { "$PROGRAM" other-trip --log "$@"; }

cp trip original
sed s/Lisbon/Lisboa/ trip > other-trip
ln -s trip link
ln trip hard-link
for way in by_name by_redirection by_pipe by_named_pipe edited another; do
  for name in trip ./trip link hard-link; do
    expect_exit 3 "$way" -o "$name"
    expect_text err '--out is an itinerary'
    cmp trip original
  done
done

# So is one that was saved as UTF-16, in either byte order.
ln -s draft draft-link
for encoding in UTF-16LE UTF-16BE; do
  { printf '\357\273\277'; cat trip; } | iconv -f UTF-8 -t "$encoding" > draft
  cp draft original-draft
  for name in draft draft-link; do
    expect_exit 3 by_name -o "$name"
    cmp draft original-draft
  done
done

echo old > other.svg
tr a b < trip > same-size.svg
for name in other.svg same-size.svg new.svg; do
  expect_exit 0 "$PROGRAM" -o "$name" < trip
  cmp "$name" film.svg
done

# Only the start of an old film is read. This one is a single line of 100 GB, nearly all a hole.
printf '<svg' > huge.svg
truncate -s 100G huge.svg
expect_exit 0 timeout 20 "$PROGRAM" trip -o huge.svg
cmp huge.svg film.svg

# A pipe is written without being read, unless the itinerary came from it.
mkfifo pipe
timeout 20 cat pipe > piped.svg &
expect_exit 0 timeout 20 "$PROGRAM" trip -o pipe
wait
cmp piped.svg film.svg

timeout 20 cp trip pipe &
expect_exit 3 timeout 20 "$PROGRAM" pipe -o pipe
wait

# /dev/stdout is a link to wherever the output goes.
append_to() { "$PROGRAM" other-trip --log -o /dev/stdout >> "$1"; }
echo 'an earlier log' > log
expect_exit 0 append_to log
expect_text log 'She reaches Lisboa'
expect_exit 3 append_to trip
cmp trip original

expect_exit 2 "$PROGRAM" missing
expect_text err 'no such file or folder'

expect_exit 0 "$PROGRAM" --help
expect_text out usage
