#!/usr/bin/env python3
"""Plans and burns long music with a new tempo on every beat, and expects a hit to cost seconds.

Times are the processor's, so that other work on the machine doesn't count.
"""
import os
import random
import resource
import shutil
import subprocess
from fractions import Fraction as F
from itertools import accumulate
from math import ceil, lcm, sin
from pathlib import Path

PROGRAM = os.environ["PROGRAM"]
rng = random.Random(1)


def timed(limit, *arguments):
    """Returns the command's seconds and its output. It's stopped after `limit` seconds."""
    def set_limit():
        resource.setrlimit(resource.RLIMIT_CPU, (limit, limit))

    before = resource.getrusage(resource.RUSAGE_CHILDREN).ru_utime
    run = subprocess.run([PROGRAM, *arguments], capture_output=True, text=True, preexec_fn=set_limit)
    assert run.returncode == 0, f"{arguments[0]} had {limit} s, and ended with {run.returncode} {run.stderr}"
    return resource.getrusage(resource.RUSAGE_CHILDREN).ru_utime - before, run.stdout


def plan(lines, limit):
    Path("cues").write_text("\n".join(lines))
    return timed(limit, "plan", "cues", "--rate", "24")


def burn(lines, frames, limit):
    Path("cues").write_text("\n".join(lines))
    Path("raw").write_text("YUV4MPEG2 W16 H8 F24:1 Cmono\n" + ("FRAME\n" + "a" * 128) * frames)
    shutil.rmtree("take", ignore_errors=True)
    return timed(limit, "burn", "cues", "raw", "-o", "take")[0]


def place(beat):
    return f"{beat // 4 + 1}:{beat % 4 + 1}"


def nearest(top, bottom):
    return (2 * top + bottom) // (2 * bottom)


def fitted_rows(beats, tempos, held, start, hits):
    """Returns each tempo's row. The beats between two hits are counted in ticks that divide them all."""
    rows, first = [], 0
    for last, time in hits:
        steps = range(first, last)
        lengths = [0 if at in held else (beats[at + 1] - beats[at]) * 1440 / tempos[at] for at in steps]
        per_frame = lcm(*(length.denominator for length in lengths))
        ticks = list(accumulate((per_frame // it.denominator * it.numerator for it in lengths), initial=0))
        waits = list(accumulate((held.get(at, 0) for at in steps), initial=start))
        left = time - waits[-1]
        for at, played, wait in zip(steps, ticks, waits):
            top = wait.numerator * left.denominator * ticks[-1] + played * left.numerator * wait.denominator
            frame = nearest(top, wait.denominator * left.denominator * ticks[-1])
            heard = 1000 * tempos[at + (at in held)] / left
            click = nearest(heard.numerator * ticks[-1], heard.denominator * per_frame)
            rows.append([place(beats[at]), str(frame), "tempo", f"{click // 1000}.{click % 1000:03}"])
        first, start = last, time
    return rows


def check(tempo_word, per_beat, has_fermatas, hit_count):
    """Compares a sheet with its twin, whose one hit is at the start and so has little to fit."""
    count = 3000
    beats = [F(step, per_beat) for step in range(count + 1)]
    words = [tempo_word() for _ in range(count)]
    held = {at: F(f"{rng.uniform(8, 16):.9f}") for at in range(5, count - 1, 7) if has_fermatas}
    start = F(f"{rng.uniform(0, 50):.6f}")
    music = [f"start {start}f"] + [f"{place(beat)} tempo {word}" for beat, word in zip(beats, words)]
    music += [f"{place(beats[at])} fermata {length}f" for at, length in held.items()]
    ends = [count * (number + 1) // hit_count for number in range(hit_count)]
    hits = [(at, start + 12 * beats[at] + F(rng.randrange(10**6), 1001 * 24)) for at in ends]
    fitted = music + [f"{place(beats[at])} hit {time}f" for at, time in hits]
    twin = music + [f"{place(beats[1])} hit {start + 12 * beats[1]}f"]

    _, table = plan(fitted, limit=ceil(10 * plan(twin, limit=60)[0]) + 1)
    found = [row for row in map(str.split, table.splitlines()) if row[2] == "tempo"]
    assert found == fitted_rows(beats, [F(word) for word in words], held, start, hits), "the plan's rows"

    frames = ceil(hits[-1][1])
    burn(fitted, frames, limit=ceil(10 * burn(twin, frames, limit=60)) + 1)


# An hour of rubato, with one hit at its end.
hour = [f"{place(beat)} tempo {120 + 10 * sin(beat / 20):.12f}" for beat in range(7200)]
hour += [f"{bar} streamer" for bar in range(2, 1800, 4)] + ["1801 hit 3600s"]
assert plan(hour, limit=30)[1].splitlines()[-1].split()[:2] == ["1801", "86400"]
burn(hour, 87_000, limit=30)

# Other long sheets, with and without fermatas.
WAYS_TO_WRITE_A_TEMPO = [
    lambda: f"{rng.uniform(100, 140):.12f}",
    lambda: f"{rng.uniform(100, 140):.6f}",
    lambda: f"{rng.randrange(110 * 10**8, 130 * 10**8)}/{rng.randrange(10**8, 11 * 10**7)}",
]
for tempo_word in WAYS_TO_WRITE_A_TEMPO:
    check(tempo_word, rng.choice([3, 4]), has_fermatas=False, hit_count=1)
    check(tempo_word, 1, has_fermatas=True, hit_count=rng.choice([1, 2]))
