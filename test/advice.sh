#!/bin/sh
# Acts on what the built program, $PROGRAM, says about swashes, as a user would, to see that it's true.
set -eu

frames='round oval diamond'

# Asks for a sheet without swashes, and sets $code and $message.
ask() {
  request="$* --no-swashes" code=0
  message=$("$PROGRAM" "$@" --no-swashes 2>&1 > sheet.svg) || code=$?
}

complain() {
  echo "$request: $1, but it exits with $code and says '$message'"
  exit 1
}

says() {
  case $message in *"$1"*) return 0 ;; *) return 1 ;; esac
}

# A warning speaks of the frames that it names, or of all of them if it names none.
frames_spoken_of() {
  echo "$message" | grep -owE 'round|oval|diamond' || echo "$frames"
}

# A warning has to account for the frame that was used, and mustn't blame one that would do.
check_frames() {
  for frame in $frames; do
    ask "$1" --frame "$frame"
    [ "$code" = 0 ] || complain "any initials get a sheet"
    [ -n "$message" ] || continue

    blamed=$(frames_spoken_of)
    says 'every design' && echo "$blamed" | grep -qw "$frame" || complain "the frame is the cause"
    for other in $blamed; do
      [ "$other" != "$frame" ] || continue
      ask "$1" --frame "$other"
      [ -n "$message" ] || complain "the $frame frame's warning said that this has only swashes"
    done
  done
}

# These letters are hard to weave without a swash, so the frame often decides it.
for first in V W Y; do
  for second in H M V W; do
    check_frames "$first$second"
  done
done
