#!/bin/sh
# On this noise the counter covers the whole picture, so the covered pixels outgrow their 16 MB of
# memory and go through a temporary file, as a long reel's do.
set -eu

python3 - > noise.y4m <<'END'
import random, sys
rng = random.Random(2)
sys.stdout.buffer.write(b"YUV4MPEG2 W16 H9 F24:1 C444\n")
for frame in range(50_000):
    sys.stdout.buffer.write(b"FRAME\n" + rng.randbytes(16 * 9 * 3))
END

printf '1 tempo 120\n2 streamer red\n2 flash\n2:3 streamer\n' > cues
"$PROGRAM" burn cues noise.y4m -o spilled
test "$(wc -c < spilled/covered)" -gt 20000000
"$PROGRAM" remove spilled -o unspilled
cmp unspilled/reel.y4m noise.y4m
