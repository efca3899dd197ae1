#!/bin/sh
# Burns HD from real pipes with its length stated.
set -eu

python3 "$(dirname "$0")/grainy_hd.py" > raw.y4m
printf '1 tempo 120\n2 streamer red\n2 flash\n2:3 streamer\n' > cues
"$PROGRAM" burn cues raw.y4m -o first

# A piped reel of that length burns as the file does.
cat raw.y4m | "$PROGRAM" burn cues - -o stated --frames 120
cmp stated/reel.y4m first/reel.y4m
cmp stated/covered first/covered
rm -r stated

refused_with() {
  status=0
  message=$("$PROGRAM" burn cues - -o stated --frames 120 2>&1) || status=$?
  test "$status" = 1 && test "$message" = "streamers: $1" && ! ls -A | grep -q stated
}

# One that stops between frames, or never stops, leaves nothing.
head -c $(($(wc -c < raw.y4m) - 20 * (6 + 1920 * 1080 * 3 / 2))) raw.y4m |
  refused_with "the reel has 100 frames, but --frames says 120"
(echo "YUV4MPEG2 W2 H3 F24:1 Cmono" && yes FRAME) |
  refused_with "--frames says 120, but the reel has more than 120"
