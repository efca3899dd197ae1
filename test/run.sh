#!/bin/sh
# Takes five seconds of grainy HD through each command of the built program, $PROGRAM.
set -eu

python3 - > raw.y4m <<'END'
import random, sys
size = 1920 * 1080 * 3 // 2
grain = random.Random(1).randbytes(size + 120).translate(bytes(100 + n % 6 for n in range(256)))
sys.stdout.buffer.write(b"YUV4MPEG2 W1920 H1080 F24000:1001 Ip A1:1 C420mpeg2\n")
for frame in range(120):
    sys.stdout.buffer.write(b"FRAME\n" + grain[frame : frame + size])
END

printf '1 tempo 120\n2 streamer red\n2 flash\n2:3 streamer\n' > cues
printf '1 tempo 96.5\n2:2 streamer 3s blue\n' > revised
"$PROGRAM" plan cues --rate 24000/1001 | grep -q '^2  *48  flash$'

original=$(cksum < raw.y4m)
"$PROGRAM" burn cues raw.y4m -o first

# With its length stated, a piped reel burns the same. One that stops between frames, or never
# stops, leaves nothing.
cat raw.y4m | "$PROGRAM" burn cues - -o stated --frames 120
cmp stated/reel.y4m first/reel.y4m
cmp stated/covered first/covered
rm -r stated

refused_with() {
  status=0
  message=$("$PROGRAM" burn cues - -o stated --frames 120 2>&1) || status=$?
  test "$status" = 1 && test "$message" = "streamers: $1" && ! ls -A | grep -q stated
}

head -c $(($(wc -c < raw.y4m) - 20 * (6 + 1920 * 1080 * 3 / 2))) raw.y4m |
  refused_with "the reel has 100 frames, but --frames says 120"
(echo "YUV4MPEG2 W2 H3 F24:1 Cmono" && yes FRAME) |
  refused_with "--frames says 120, but the reel has more than 120"

rm raw.y4m
test "$(cksum < first/reel.y4m)" != "$original"

# The covered pixels take under a hundredth of the reel's space.
test $(($(wc -c < first/covered) * 100)) -lt "$(wc -c < first/reel.y4m)"

"$PROGRAM" redraw revised first -o second
rm -r first
"$PROGRAM" remove second -o restored
test "$(cksum < restored/reel.y4m)" = "$original"

# On this noise the counter covers the whole picture, so the covered pixels outgrow their 16 MB of
# memory and go through a temporary file, as a long reel's do.
python3 - > noise.y4m <<'END'
import random, sys
rng = random.Random(2)
sys.stdout.buffer.write(b"YUV4MPEG2 W16 H9 F24:1 C444\n")
for frame in range(50_000):
    sys.stdout.buffer.write(b"FRAME\n" + rng.randbytes(16 * 9 * 3))
END

"$PROGRAM" burn cues noise.y4m -o spilled
test "$(wc -c < spilled/covered)" -gt 20000000
"$PROGRAM" remove spilled -o unspilled
cmp unspilled/reel.y4m noise.y4m

"$PROGRAM" --help | grep -q usage
