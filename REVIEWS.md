# Reviews

## 2027-01-09, at 760bfe6

I found one bug, which is slowness. I saw no wrong frame, lost byte or panic.

### Bug: one hit after many tempos turns seconds into minutes

This is an hour of rubato, with a tempo on each beat as NOTES.md advises, and one hit at its end:

    python3 -c "
    from math import sin
    for i in range(7200): print(f'{i//4+1}:{i%4+1} tempo {120+10*sin(i/20):.12f}')
    for b in range(2, 1800, 4): print(b, 'streamer')
    print('1801 hit 3600s')" > hour.cues
    python3 -c "print('YUV4MPEG2 W16 H8 F24:1 Cmono\n' + ('FRAME\n' + 'a'*128) * 87000, end='')" > raw.y4m
    streamers plan hour.cues --rate 24
    streamers burn hour.cues raw.y4m -o take

Each should take seconds, as it does without the hit's line. A Python script found every beat's frame
under the hit, exactly, in 0.2 s. The program's frames agree with it, but it took this long, with up to
three runs going on four cores:

| Music, and decimals in a tempo | `plan`, no hit | `plan`, one hit | `burn`, no hit | `burn`, one hit |
|-|-|-|-|-|
| 20 minutes, 12 | under 0.1 s | 7 s | 0.9 s | 30 s |
| An hour, 12 (above) | 0.3 s | 86 s | 7 s | 242 s |
| Three hours, 4 | 0.5 s | 146 s | about 12 s | stopped after 5 minutes |

Twenty minutes with a random four-decimal tempo on every sixteenth note plans in 26 s, against 0.1 s
with no hit. Ctrl-C early in that burn takes 5 s, and prints the runtime's list of waiting tasks. With
a two-decimal tempo on each beat, twenty minutes burns in about a second, so ordinary sheets are fine.

### For the owner to decide

I saw each of these. None goes against SPEC.md, README.md or NOTES.md.

- **A hit just after a fermata can be refused though it's on the right frame.** At 24000/1001, with
  `reel 01:00:00:00`, take `1 tempo 120`, `2 hit 01:00:02:00`, `2 fermata 3s` and `2:2 hit 01:00:05:00`.
  The last is 0.07 of a frame out, and is "too late to meet, even at half the written tempo". No tempo
  would help, and the message doesn't mention the fermata. `fermata 72f` is accepted.
- **A metric modulation is read as a tempo, with no warning.** `2 tempo 3/8=1/4` means a quarter of a
  dotted quarter a minute. After `1 tempo 120` and `2 meter 6/8`, it puts bar 3 on frame 11,568 at 24
  frames a second, where a musician means 72. With no later cue, the burn succeeds. It's like `4=120`,
  which is refused.
- **The plan can show a tempo that isn't the line's own.** With `2 fermata 3s`, `2 tempo 60`,
  `2:2 tempo 90` and a hit, both tempo rows say 90. That's the second open question in NOTES.md.
- **A bad $TMPDIR shows only partway through.** Short burns pass, and an HD one fails once it has 16 MB
  of covered pixels. It leaves no folder.
- **Ctrl-\ leaves the hidden unfinished folder,** as `kill -9` does. It held 2.8 GB after two seconds.

The owner has already settled these, which are still so:

- Without `--frames`, `remove damaged -o - | burn` wrote 59 of 60 frames, and `burn` exited with 0.
- A burned folder whose reel is a link to elsewhere is refused, and so is a link that leads out of /tmp.
- On full-range film a flash is 235, which is darker than the picture's white.

### What I tried

- 7,300 random sheets against a model of my own, mixing fermatas, hits, meters, locked cues and `end`.
  For each I compared the whole plan, the bars, flashes and counter in every frame's brightness, and
  the bytes after `remove` and `redraw`.
- About 50 odd lines, including each refusal in the fermata's ticket and the largest bar and length.
- Pictures from 1 to 65,535 pixels a side in every sampling, extreme pixel aspects, odd header and
  FRAME lines, and a 7.5 GB HD reel, of which I looked at one frame. There's no player here.
- A small burned folder, cut at every byte and changed at every byte. `remove` either failed or gave
  the original, and never wrote a wrong byte.
- Files replaced or cut while in use, links, odd names, an output inside its input, a reel burned
  twice, two reels joined, `remove` piped into `burn`, pipes stalled for 75 s, a full or closed output,
  two burns to one name, and signals.
