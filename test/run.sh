#!/bin/sh
# Tests the output and exit codes of the built program, $PROGRAM. It runs in an empty folder.
set -eu

# Runs a command, saves what it prints in the files out and err, and checks its exit code.
expect_exit() {
  expected_code=$1
  shift
  code=0
  "$@" > out 2> err || code=$?
  if [ "$code" != "$expected_code" ]; then
    echo "$*: expected exit code $expected_code, but got $code: $(cat err)"
    exit 1
  fi
}

expect_text() {
  grep -qF -- "$2" "$1" || { echo "expected '$2' in $1, but got: $(cat "$1")"; exit 1; }
}

expect_empty() {
  [ ! -s "$1" ] || { echo "expected nothing in $1, but got: $(cat "$1")"; exit 1; }
}

expect_count() {
  found=$(grep -c -- "$2" "$1") || true  # grep fails when the count is 0.
  [ "$found" = "$3" ] || { echo "expected $3 of '$2' in $1, but got $found"; exit 1; }
}

# Checks the cksum of the sheet for a request.
expect_sheet() {
  expected_sum=$1
  shift
  expect_exit 0 "$PROGRAM" "$@"
  [ "$(cksum < out)" = "$expected_sum" ] || { echo "the sheet for $* has changed"; exit 1; }
}

# Checks the cksum of the file that a request saves, and that it prints nothing.
expect_saved() {
  expected_sum=$1
  shift
  expect_exit 0 "$PROGRAM" "$@" --out saved.svg
  expect_empty out
  [ "$(cksum < saved.svg)" = "$expected_sum" ] || { echo "the file for $* has changed"; exit 1; }
}

# Checks that a request is refused at a size, and names one from $2 to $3. It has to print at that
# one, and be refused at one mm less. A refusal leaves the old file as it was.
expect_prints_from() {
  too_small=$1 least=$2 most=$3
  shift 3
  echo old > kept.svg
  expect_exit 1 "$PROGRAM" "$@" --size "$too_small" --out kept.svg
  size=$(sed -n 's/.*prints from \([0-9]*\) mm.*/\1/p' err)
  [ "$size" -ge "$least" ] && [ "$size" -le "$most" ] || { echo "$*: $(cat err)"; exit 1; }
  expect_exit 1 "$PROGRAM" "$@" --size $((size - 1)) --out kept.svg
  expect_text err "prints from $size mm"
  [ "$(cat kept.svg)" = old ] || { echo "$*: a refusal changed the file"; exit 1; }
  expect_exit 0 "$PROGRAM" "$@" --size "$size"
}

# The same request gives the same sheet, whether it's printed or saved.
expect_exit 0 "$PROGRAM" "A & Q" --frame oval --out saved.svg
expect_exit 0 "$PROGRAM" aq -f oval
cmp saved.svg out
expect_count out 'id="monogram-' 6
expect_count out 'class="initial-q"' 6

# A customer may have chosen from one of these by its number, so they mustn't change unnoticed.
expect_sheet '943064092 43886' AQ
expect_sheet '2528230050 49080' KOW --frame oval
expect_sheet '2632315881 478564' MT --frame diamond --count 500
expect_saved '4194912133 7629' JE --pick 22 --size 100
expect_text saved.svg 'id="monogram-22"'
expect_text saved.svg 'width="100mm" height="100mm"'
expect_saved '186588275 4602' CO --frame oval --pick 1 --size 12
expect_text saved.svg 'width="12mm"'
expect_count saved.svg '<circle' 0

# With a finest of 0 nothing needs repair, so this is the sheet for AQ above.
expect_saved '943064092 43886' AQ --size 5 --finest 0

# The widest letters in the tightest frame, with every design that can be found.
expect_exit 0 "$PROGRAM" WMW --frame diamond --count 9223372036854775807
expect_text out 'id="monogram-1"'
expect_text out '</svg>'

# The same at the largest size, where only the coarsest press calls for any repairs, and then at a
# size where many designs are left out.
cp out unsized.svg
expect_exit 0 "$PROGRAM" WMW --frame diamond --count 9223372036854775807 --size 1000
cmp unsized.svg out
expect_exit 0 "$PROGRAM" WMW --frame diamond --count 9223372036854775807 --size 1000 --finest 1
expect_count out 'id="monogram-' 44
expect_exit 0 "$PROGRAM" WMW --frame diamond --count 9223372036854775807 --size 70
expect_text out '</svg>'

# And without swashes, for letters that leave some designs, and for letters that leave none.
expect_exit 0 "$PROGRAM" LA --count 9223372036854775807 --size 1000 --no-swashes
expect_count out 'id="monogram-' 5
expect_empty err
expect_exit 0 "$PROGRAM" WHW --frame diamond --count 9223372036854775807 --size 70 --no-swashes
expect_text out '</svg>'
expect_text err 'the sheet has swashes'

# Every design for VH has a swash in the round frame, but not in the oval.
expect_exit 0 "$PROGRAM" VH --frame oval --no-swashes --out vh.svg
expect_empty out
expect_empty err
expect_count vh.svg 'id="monogram-' 5
for number in 14 15 19 33 37; do expect_text vh.svg "id=\"monogram-$number\""; done

expect_prints_from 20 40 68 WMW
expect_prints_from 12 13 13 EG --frame oval --no-swashes
expect_prints_from 25 27 46 JE --pick 3 --finest 0.18

echo old > kept.svg
expect_exit 1 "$PROGRAM" JL --frame diamond --no-swashes --size 33 --finest 1 --out kept.svg
expect_empty out
expect_text err 'prints from 91 mm, though only with a swash'
echo old | cmp - kept.svg

expect_exit 3 "$PROGRAM" AB --out missing/sheet.svg
expect_text err 'no such file or folder'

# A sheet that wasn't written gets no warning about its swashes.
expect_exit 3 "$PROGRAM" VH --no-swashes --out missing/vh.svg
expect_empty out
expect_text err "couldn't write the sheet"
expect_count err swash 0

expect_exit 2 "$PROGRAM" AB --pick 1
expect_empty out
expect_text err '--pick needs --size'

expect_exit 2 "$PROGRAM" ABCD
expect_text err 'two or three initials'

expect_exit 0 "$PROGRAM" --help
diff - out <<'END'
usage: monogram [options] INITIALS
Weaves two or three initials together, and writes an SVG sheet of the best designs.
  INITIALS          two or three letters, such as AM, "a & m" or J.R.M.
  -f, --frame NAME  the shape around each design (one of round, oval, diamond) (round by default)
  -n, --count N     the most designs to show (6 by default)
  --size MM         the printed width, across the outside of the border
  --finest MM       the finest line or gap that the press can hold (0.15 by default)
  --pick N          write the design with this number by itself, in place of the sheet
  --ink COLORS      one color such as #1f3354, or one for each initial with commas between
  --no-swashes      pass over designs that have a swash, unless that would leave none
  -o, --out PATH    where to save the sheet, in place of printing it
  -h, --help
END
