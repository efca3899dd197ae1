#!/usr/bin/env python3
"""Plans and burns long music with a new tempo on every beat, and expects a hit to cost seconds.

Times are the processor's, so that other work on the machine doesn't count.
"""
import os
import resource
import shutil
import subprocess
from math import sin
from pathlib import Path

PROGRAM = os.environ["PROGRAM"]


def timed(limit, *arguments):
    """Returns the command's seconds and its output. It's stopped after `limit` seconds."""
    def set_limit():
        resource.setrlimit(resource.RLIMIT_CPU, (limit, limit))

    before = resource.getrusage(resource.RUSAGE_CHILDREN).ru_utime
    run = subprocess.run([PROGRAM, *arguments], capture_output=True, text=True, preexec_fn=set_limit)
    assert run.returncode == 0, f"{arguments[0]} had {limit} s, and ended with {run.returncode} {run.stderr}"
    return resource.getrusage(resource.RUSAGE_CHILDREN).ru_utime - before, run.stdout


def plan(lines, limit):
    Path("cues").write_text("\n".join(lines))
    return timed(limit, "plan", "cues", "--rate", "24")


def burn(lines, frames, limit):
    Path("cues").write_text("\n".join(lines))
    Path("raw").write_text("YUV4MPEG2 W16 H8 F24:1 Cmono\n" + ("FRAME\n" + "a" * 128) * frames)
    shutil.rmtree("take", ignore_errors=True)
    return timed(limit, "burn", "cues", "raw", "-o", "take")[0]


hour = [f"{beat // 4 + 1}:{beat % 4 + 1} tempo {120 + 10 * sin(beat / 20):.12f}" for beat in range(7200)]
hour += [f"{bar} streamer" for bar in range(2, 1800, 4)] + ["1801 hit 3600s"]
assert plan(hour, limit=30)[1].splitlines()[-1].split()[:2] == ["1801", "86400"]
burn(hour, 87_000, limit=30)
