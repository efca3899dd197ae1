"""Prints five seconds of grainy HD, for the scripts here."""
import random, sys
size = 1920 * 1080 * 3 // 2
grain = random.Random(1).randbytes(size + 120).translate(bytes(100 + n % 6 for n in range(256)))
sys.stdout.buffer.write(b"YUV4MPEG2 W1920 H1080 F24000:1001 Ip A1:1 C420mpeg2\n")
for frame in range(120):
    sys.stdout.buffer.write(b"FRAME\n" + grain[frame : frame + size])
