#!/usr/bin/env python3
"""Compares the plan for random spotting lists with a plain model, in Python's own fractions.

The model lists every label in turn, and lives through the music half a beat at a time.
"""
import os
import random
import subprocess
from bisect import bisect_right
from fractions import Fraction as F
from itertools import accumulate, count, islice
from math import floor

PROGRAM = os.environ["PROGRAM"]
RATES = [("24000/1001", ":"), ("25", ":"), ("12.5", ":"), ("30000/1001", ";"), ("60000/1001", ";")]
rng = random.Random(1)


def nearest(number):
    return floor(number + F(1, 2))


def labels_from(first_second, per_second, separator):
    skipped = {30: 2, 60: 4}[per_second] if separator == ";" else 0
    for second in count(first_second):
        clock = f"{second // 3600:02}:{second // 60 % 60:02}:{second % 60:02}"
        for frame in range(skipped if second % 60 == 0 and second % 600 else 0, per_second):
            yield f"{clock}{separator}{frame:02}"


def write_music(bars, rate, lines):
    """Returns each half beat's bar, beat, written tempo and written length."""
    steps, beats, unit = [], 4, 4
    for bar in range(1, bars + 1):
        if rng.random() < 0.3:
            beats, unit = rng.randint(1, 6), rng.choice([4, 8])
            lines.append({"text": f"{bar} meter {beats}/{unit}"})
        for half in range(2 * beats):
            beat = 1 + half / 2
            if not steps or rng.random() < 0.2:
                tempo = F(rng.randrange(6000, 18000), 100)
                text = f"{bar}:{beat} tempo {tempo}"
                lines.append({"text": text, "step": len(steps), "title": "tempo"})
            steps.append((bar, beat, tempo, rate * 60 / tempo * 4 / unit / 2))
    return steps


def write_fermatas(steps, share, rate, lines):
    """Holds about this share of the beats, and returns the length of each step that's held."""
    held = {}
    for step in range(0, len(steps) if share else 0, 2):
        if rng.random() < share:
            length = F(rng.randint(1, 900), rng.choice([10, 70]))
            word = rng.choice([f"{length}f", f"{length / rate}s"])
            lines.append({"text": f"{steps[step][0]}:{steps[step][1]} fermata {word}", "holds": step})
            held[step] = held[step + 1] = length / 2
    return held


def write_hits(steps, held, start, rate, labels, lines, has_typos):
    """Returns each step's factor, and the first hit that can't be met."""
    factors, last_time, unmet = [], start, None
    for step in range(1, len(steps)):
        if rng.random() > 0.12:
            continue
        since = range(len(factors), step)
        written = sum(steps[at][3] for at in since if at not in held)
        last_time += sum(held.get(at, 0) for at in since)
        stretch = rng.choice([F(1, 2), 2, F(rng.randint(50, 200), 100)])
        if has_typos and rng.random() < 0.3:
            stretch = rng.choice([0, F(499, 1000), F(2001, 1000)])
        time = last_time + written * stretch
        if has_typos and not written:
            time += rng.choice([0, F(1, 1000), -F(1, 1000)])
        word = rng.choice([f"{time}f", f"{time / rate}s"])
        if written and 0.8 < stretch < 1.5:
            time = nearest(time)
            word = labels[time]
        text = f"{steps[step][0]}:{steps[step][1]} hit {word}"
        lines.append({"text": text, "step": step, "title": "hit, then tempo"})
        factor = written / (time - last_time) if time > last_time else 99
        if not written and time == last_time:
            factor = 1
        if not F(1, 2) <= factor <= 2:
            unmet = unmet or lines[-1]
        factors += [factor] * (step - len(factors))
        last_time = time
    return factors + [1] * (len(steps) - len(factors)), unmet


def write_cues(steps, times, labels, lines):
    for _ in range(len(steps) // 3):
        step = rng.randrange(len(steps))
        near = min(nearest(times[step]), floor(times[-1]) - 1)
        frame = rng.choice([near, rng.randrange(floor(times[-1]))])
        at = bisect_right(times, frame) - 1
        if at < 0:
            found = "-"
        else:
            beat = F(steps[at][1]) + (frame - times[at]) / (times[at + 1] - times[at]) / 2
            found = f"{steps[at][0]}:{floor(beat)}.{floor(beat * 100) % 100:02}"
        place = f"{steps[step][0]}:{steps[step][1]}"
        length = rng.choice([None, 0, 30])
        signal = "flash" if length is None else f"streamer {length}f"
        for word, shown, time in [(place, place, times[step]), (labels[frame], found, frame)]:
            lines.append({"text": f"{word} {signal}", "place": shown, "time": time, "length": length})


def name_streamers(streamers):
    """They're in the order of their lines, which the sort keeps."""
    chain, busy_until = [], []
    for cue in sorted(streamers, key=lambda cue: (nearest(cue["time"]) - cue["length"], cue["time"])):
        last = nearest(cue["time"])
        first = last - cue["length"]
        if all(until < first for until in busy_until):
            chain, busy_until = [], []
        lane = [until < first for until in busy_until + [first - 1]].index(True)
        busy_until[lane : lane + 1] = [last]
        chain.append((cue, f"white streamer from frame {first}, in lane {lane + 1}"))
        for member, text in chain:
            member["what"] = f"{text} of {len(busy_until)}"


def check(bars, has_typos, share_held=0):
    """Returns whether the sheet was accepted."""
    rate_text, separator = rng.choice(RATES)
    rate = F(rate_text)
    labels = labels_from(rng.choice([0, 3595, 86395]), nearest(rate), separator)
    labels = list(islice(labels, rng.randrange(4000), 4200 + 750 * bars))
    start = rng.randrange(100)
    lines = [{"text": f"reel {labels[0]}"}, {"text": f"start {labels[start]}"}]
    steps = write_music(bars, rate, lines)
    held = write_fermatas(steps, share_held, rate, lines)
    factors, unmet = write_hits(steps, held, start, rate, labels, lines, has_typos)
    lengths = [held.get(at) or step[3] / factors[at] for at, step in enumerate(steps)]
    times = list(accumulate(lengths, initial=start))
    write_cues(steps, times, labels, lines)
    rng.shuffle(lines)
    with open("cues", "w") as file:
        file.write("\n".join(line["text"] for line in lines))

    run = subprocess.run([PROGRAM, "plan", "cues", "--rate", rate_text], capture_output=True, text=True)
    if unmet:
        assert run.returncode == 1 and f"line {lines.index(unmet) + 1}: " in run.stderr, run
        return False

    if any(" hit " in line["text"] for line in lines):
        for line in (line for line in lines if "step" in line):
            heard = next(at for at in count(line["step"]) if at not in held)
            tempo = steps[heard][2] * factors[heard] if heard < len(steps) else steps[-1][2]
            tempo = nearest(tempo * 1000)
            line["what"] = f"{line['title']} {tempo // 1000}.{tempo % 1000:03}"
            line["place"], line["time"] = line["text"].split()[0], times[line["step"]]

    for line in (line for line in lines if "holds" in line):
        line["what"] = f"fermata until frame {nearest(times[line['holds'] + 2])}"
        line["place"], line["time"] = line["text"].split()[0], times[line["holds"]]

    name_streamers([line for line in lines if line.get("length") is not None])
    expected = ["place        frame  timecode     cue"]
    for row in sorted((line for line in lines if "time" in line), key=lambda row: nearest(row["time"])):
        frame = nearest(row["time"])
        expected.append(f"{row['place']:10} {frame:7}  {labels[frame]}  {row.get('what', 'flash')}")
    assert run.returncode == 0, run
    for found, wanted in zip(run.stdout.splitlines(), expected, strict=True):
        assert found == wanted, (found, wanted)
    return True


accepted = [check(rng.randint(1, 8), has_typos=number % 3 == 0) for number in range(400)]
assert 30 < accepted.count(False) < 200, "both kinds of sheet were tried"
assert check(5400, has_typos=False), "hours of music, with thousands of hits"

accepted = [check(rng.randint(1, 8), number % 3 == 0, rng.choice([0.1, 0.5, 0.9])) for number in range(400)]
assert 30 < accepted.count(False) < 200, "both kinds of sheet were tried with fermatas"
assert check(5400, has_typos=False, share_held=0.2), "hours of music, with thousands of fermatas too"
