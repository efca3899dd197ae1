#!/usr/bin/env python3
"""Stops each command that writes a folder, partway through, and expects nothing to be left.

The film comes through a named pipe, so that the command can't finish first. What feeds a pipe may
get the signal too, and stop neatly between frames, which mustn't pass for the end of the reel.
"""
import contextlib
import itertools
import os
import signal
import subprocess

PROGRAM = os.environ["PROGRAM"]
SIGNALS = [signal.SIGINT, signal.SIGTERM, signal.SIGHUP]
HEADER = b"YUV4MPEG2 W640 H360 F24:1 Cmono\n"
FRAME = b"FRAME\n" + b"<" * (640 * 360)
HALFWAY = len(HEADER) + 10 * len(FRAME)

with open("cues", "w") as file:
    file.write("1 tempo 120\n1 flash\n")
raw = HEADER + 20 * FRAME
subprocess.run([PROGRAM, "burn", "cues", "-", "-o", "first"], input=raw, check=True)
with open("first/reel.y4m", "rb") as file:
    burned = file.read()
os.remove("first/reel.y4m")
os.mkfifo("first/reel.y4m")
os.link("first/reel.y4m", "film")  # The same pipe, by a name that isn't a burned reel's.

COMMANDS = [
    ("burn cues film", raw),
    ("burn cues film --frames 20", raw),
    ("redraw cues first", burned),
    ("remove first", burned),
]


def start(command, disposition):
    def set_signals():
        for number in SIGNALS:
            signal.signal(number, disposition)

    return subprocess.Popen([PROGRAM, *command.split(), "-o", "out"], preexec_fn=set_signals)


before = sorted(os.listdir())
for (command, film), number, then in itertools.product(COMMANDS, SIGNALS, ["waits", "ends", "goes on"]):
    case = f"{command}, at {number.name}, when the film {then}"
    program = start(command, signal.SIG_DFL)
    with open("first/reel.y4m", "wb", buffering=0) as pipe:
        pipe.write(film[:HALFWAY])
        program.send_signal(number)
        if then == "waits":
            program.wait(60)
        elif then == "goes on":
            with contextlib.suppress(BrokenPipeError):
                pipe.write(film[HALFWAY:])
    assert program.wait(60) == -number, f"{case}: it ended with {program.returncode}"
    assert sorted(os.listdir()) == before, f"{case}: it left {set(os.listdir()) - set(before)}"

# Under nohup, a hangup doesn't stop the work.
program = start("remove first", signal.SIG_IGN)
with open("first/reel.y4m", "wb", buffering=0) as pipe:
    pipe.write(burned[:HALFWAY])
    program.send_signal(signal.SIGHUP)
    pipe.write(burned[HALFWAY:])
assert program.wait(60) == 0, "an ignored signal"
with open("out/reel.y4m", "rb") as file:
    assert file.read() == raw, "the restored reel"
