#!/usr/bin/env python3
"""Changes each byte of a small burned folder in turn, and salvages it to a pipe.

Even a run that fails may write only frames that are the original's, or that it has named.
"""
import os
import random
import re
import subprocess
from pathlib import Path

PROGRAM = os.environ["PROGRAM"]
HEADER, LINE, PIXELS = b"YUV4MPEG2 W12 H10 F24:1 Cmono\n", b"FRAME\n", 12 * 10
SIZE = len(LINE) + PIXELS
rng = random.Random(1)


def burn(folder, frames):
    raw = HEADER + b"".join(LINE + rng.randbytes(PIXELS) for _ in range(frames))
    subprocess.run([PROGRAM, "burn", "cues", "-", "-o", folder], input=raw, check=True)
    return raw


def salvage(folder, raw):
    """Returns the exit code, and the frames that were named."""
    run = subprocess.run([PROGRAM, "remove", folder, "-o", "-", "--salvage"], capture_output=True)
    named = [int(frame) for frame in re.findall(rb"frame (\d+) can't be restored, and is left", run.stderr)]
    film, expected = Path(folder, "reel.y4m").read_bytes(), bytearray(raw)
    for at in (len(HEADER) + frame * SIZE for frame in named):
        expected[at : at + SIZE] = film[at : at + SIZE]
    if run.returncode == 1:
        assert expected.startswith(run.stdout), run
    else:
        assert run.returncode == (3 if named else 0) and run.stdout == expected, run
    return run.returncode, named


def frames_by_byte(file, sound):
    """Returns the frame of each byte that's in a picture or a record. The others frame those."""
    at, frames = len(HEADER) if file == "reel.y4m" else sound.index(HEADER) + len(HEADER), {}
    for frame in range(4):
        gap, size = (len(LINE), PIXELS) if file == "reel.y4m" else (8, int.from_bytes(sound[at : at + 8], "little"))
        frames.update((at + gap + byte, frame) for byte in range(size))
        at += gap + size
    return frames


Path("cues").write_text("start 2f\n1 tempo 1440\n1 streamer 1f\n1 flash\n1:2 end\n")
raw = burn("take", 4)
for file in ["reel.y4m", "covered"]:
    path = Path("take", file)
    sound = path.read_bytes()
    frames, outcomes = frames_by_byte(file, sound), set()
    for at in range(len(sound)):
        path.write_bytes(sound[:at] + bytes([sound[at] ^ 1 << at % 8]) + sound[at + 1 :])
        exit_code, named = salvage("take", raw)
        assert (exit_code, named) in [(0, []), (3, [frames[at]])] if at in frames else exit_code == 1, (file, at)
        outcomes.add(exit_code)
    assert file == "covered" or outcomes == {0, 1, 3}, "a change under an overlay does no harm"
    path.write_bytes(sound)

# However many frames are damaged, each is named.
raw = burn("long", 50_000)
film = bytearray(Path("long/reel.y4m").read_bytes())
for frame in range(10, 50_000):
    film[len(HEADER) + frame * SIZE + len(LINE)] ^= 1
Path("long/reel.y4m").write_bytes(film)
assert salvage("long", raw) == (3, list(range(10, 50_000))), "a long reel"
