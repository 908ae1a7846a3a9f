#!/bin/sh
# Acts on what the built program, $PROGRAM, says about swashes, as a user would, to see that it's true.
set -eu

frames='round oval diamond'

# Asks for a sheet without swashes, and sets $code and $message.
ask() {
  request="$* --no-swashes" code=0
  message=$("$PROGRAM" "$@" --no-swashes 2>&1 > sheet.svg) || code=$?
}

complain() {
  echo "$request: $1, but it exits with $code and says '$message'"
  exit 1
}

says() {
  case $message in *"$1"*) return 0 ;; *) return 1 ;; esac
}

# A warning speaks of the frames that it names, or of all of them if it names none.
frames_spoken_of() {
  echo "$message" | grep -owE 'round|oval|diamond' || echo "$frames"
}

# A warning has to account for the frame that was used, and mustn't blame one that would do.
check_frames() {
  for frame in $frames; do
    ask "$1" --frame "$frame"
    [ "$code" = 0 ] || complain "any initials get a sheet"
    [ -n "$message" ] || continue

    blamed=$(frames_spoken_of)
    says 'every design' && echo "$blamed" | grep -qw "$frame" || complain "the frame is the cause"
    for other in $blamed; do
      [ "$other" != "$frame" ] || continue
      ask "$1" --frame "$other"
      [ -n "$message" ] || complain "the $frame frame's warning said that this has only swashes"
    done
  done
}

numbers_on_sheet() { grep -o 'id="monogram-[0-9]*"' sheet.svg; }

sizes_named() { echo "$message" | grep -oE 'from [0-9]+ mm' | cut -d ' ' -f 2; }

# The size that the message offers for a sheet without swashes, if it offers one.
size_offered() { says 'only with a swash' || sizes_named | tail -n 1; }

# Starts from a refusal. The size that's offered has to be the first that gives no swash and no
# warning, and each message on the way has to offer it. If none is offered, no size may do.
check_sizes() {
  ask "$@" --size 5
  [ "$code" = 1 ] || complain "nothing prints that small"
  least=$(sizes_named | head -n 1) offered=$(size_offered)

  if [ "$least" != "$offered" ]; then
    ask "$@" --size "$least"
    [ "$code" = 0 ] && says 'the sheet has swashes' || complain "only swashes were to print"
    [ "$(size_offered)" = "$offered" ] || complain "the refusal offered '$offered'"
  fi

  ask "$@" --size 1000 --count 500
  if [ -z "$offered" ]; then
    says 'the sheet has swashes' || complain "it was said to print only with a swash"
    return
  fi

  [ "$code" = 0 ] && [ -z "$message" ] || complain "it was said to print from $offered mm"
  numbers_on_sheet > without_swash
  ask "$@" --size "$offered"
  [ "$code" = 0 ] && [ -z "$message" ] || complain "that size was offered"
  if numbers_on_sheet | grep -qvxFf without_swash; then complain "its sheet has a swash"; fi

  ask "$@" --size $((offered - 1))
  [ "$(size_offered)" = "$offered" ] || complain "$offered mm was offered as the smallest"
}

# These letters are hard to weave without a swash, so the frame often decides it.
for first in V W Y; do
  for second in H M V W; do
    check_frames "$first$second"
  done
done

# Between them, these have no swash at all, a swash in some designs, and one in every design.
for initials in CO EG LP TE VM; do
  check_sizes "$initials"
  check_sizes "$initials" --frame oval --finest 0.37
  check_sizes "$initials" --frame diamond --finest 1
done
