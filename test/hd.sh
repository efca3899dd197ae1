#!/bin/sh
# Takes five seconds of grainy HD through each command of the built program, $PROGRAM.
set -eu

python3 "$(dirname "$0")/grainy_hd.py" > raw.y4m
printf '1 tempo 120\n2 streamer red\n2 flash\n2:3 streamer\n' > cues
printf '1 tempo 96.5\n2:2 streamer 3s blue\n' > revised
"$PROGRAM" plan cues --rate 24000/1001 | grep -q '^2  *48  flash$'

original=$(cksum < raw.y4m)
"$PROGRAM" burn cues raw.y4m -o first
rm raw.y4m
test "$(cksum < first/reel.y4m)" != "$original"

# The covered pixels take under a hundredth of the reel's space.
test $(($(wc -c < first/covered) * 100)) -lt "$(wc -c < first/reel.y4m)"

"$PROGRAM" redraw revised first -o second
rm -r first
"$PROGRAM" remove second -o restored
test "$(cksum < restored/reel.y4m)" = "$original"
