#!/usr/bin/env python3
"""Burns a three-hour reel with a new tempo on every beat, and finds the cues in its pixels.

The expected frames come from Python's own fractions. The picture is small, so that it's quick.
"""
import os
import random
import subprocess
from fractions import Fraction

PROGRAM = os.environ["PROGRAM"]
WIDTH, HEIGHT, BARS = 48, 24, 5400
RATE = Fraction(24000, 1001)
HEADER = b"YUV4MPEG2 W48 H24 F24000:1001 Cmono\n"
FRAME_LINE = b"FRAME\n"
GRAY, WHITE, RED, GREEN = 60, 235, 88, 165

rng = random.Random(1)
sheet = ["start 2.5s"]
beat_frames = []
time = Fraction(5, 2) * RATE
for beat in range(4 * BARS):
    beat_frames.append((2 * time.numerator + time.denominator) // (2 * time.denominator))
    tempo = f"{rng.randrange(10000, 14000) / 100:.2f}"
    sheet.append(f"{beat // 4 + 1}:{beat % 4 + 1} tempo {tempo}")
    time += 60 * RATE / Fraction(tempo)

# Each bar has two streamers that overlap, and a flash.
for bar in range(1, BARS + 1):
    sheet += [f"{bar} streamer 18f red", f"{bar}:2 streamer 18f green", f"{bar}:3 flash"]
with open("cues", "w") as file:
    file.write("\n".join(sheet))

frames = beat_frames[-1] + 1
raw = HEADER + (FRAME_LINE + bytes([GRAY]) * (WIDTH * HEIGHT)) * frames
subprocess.run([PROGRAM, "burn", "cues", "-", "-o", "burned"], input=raw, check=True)
with open("burned/reel.y4m", "rb") as file:
    burned = file.read()


def pixel(x, y):
    """Returns this pixel in each frame."""
    first = len(HEADER) + len(FRAME_LINE) + y * WIDTH + x
    return burned[first :: len(FRAME_LINE) + WIDTH * HEIGHT]


def frames_where(x, y, level):
    return [frame for frame, sample in enumerate(pixel(x, y)) if sample == level]


assert frames_where(WIDTH - 1, 0, RED) == beat_frames[0::4], "red streamers"
assert frames_where(WIDTH - 1, HEIGHT - 1, GREEN) == beat_frames[1::4], "green streamers"
assert not frames_where(WIDTH - 1, HEIGHT - 1, RED), "red has left its lane"
assert not frames_where(WIDTH - 1, 0, GREEN), "green has left its lane"
assert frames_where(WIDTH // 2, HEIGHT // 2 - 1, WHITE) == beat_frames[2::4], "flashes"

restored = subprocess.run([PROGRAM, "remove", "burned", "-o", "-"], capture_output=True, check=True)
assert restored.stdout == raw, "the restored reel"
