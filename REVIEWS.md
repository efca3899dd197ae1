# Reviews

## 2027-01-09, at 760bfe6

I found one bug, which is slowness. I saw no wrong frame, lost byte or panic.

### Bug: one hit after many tempos turns seconds into minutes

This is an hour of rubato, with a tempo on each beat as NOTES.md advises, and one hit at its end:

    python3 -c "
    from math import sin
    for i in range(7200): print(f'{i//4+1}:{i%4+1} tempo {120+10*sin(i/20):.12f}')
    for b in range(2, 1800, 4): print(b, 'streamer')
    print('1801 hit 3600s')" > hour.cues
    python3 -c "print('YUV4MPEG2 W16 H8 F24:1 Cmono\n' + ('FRAME\n' + 'a'*128) * 87000, end='')" > raw.y4m
    streamers plan hour.cues --rate 24
    streamers burn hour.cues raw.y4m -o take

Each should take seconds, as it does without the hit's line. A Python script found every beat's frame
under the hit, exactly, in 0.2 s. The program's frames agree with it, but it took this long, with up to
three runs going on four cores:

| Music, and decimals in a tempo | `plan`, no hit | `plan`, one hit | `burn`, no hit | `burn`, one hit |
|-|-|-|-|-|
| 20 minutes, 12 | under 0.1 s | 7 s | 0.9 s | 30 s |
| An hour, 12 (above) | 0.3 s | 86 s | 7 s | 242 s |
| Three hours, 4 | 0.5 s | 146 s | about 12 s | stopped after 5 minutes |

Twenty minutes with a random four-decimal tempo on every sixteenth note plans in 26 s, against 0.1 s
with no hit. Ctrl-C early in that burn takes 5 s, and prints the runtime's list of waiting tasks. With
a two-decimal tempo on each beat, twenty minutes burns in about a second, so ordinary sheets are fine.

### For the owner to decide

I saw each of these. None goes against SPEC.md, README.md or NOTES.md.

- **A hit just after a fermata can be refused though it's on the right frame.** At 24000/1001, with
  `reel 01:00:00:00`, take `1 tempo 120`, `2 hit 01:00:02:00`, `2 fermata 3s` and `2:2 hit 01:00:05:00`.
  The last is 0.07 of a frame out, and is "too late to meet, even at half the written tempo". No tempo
  would help, and the message doesn't mention the fermata. `fermata 72f` is accepted.
- **A metric modulation is read as a tempo, with no warning.** `2 tempo 3/8=1/4` means a quarter of a
  dotted quarter a minute. After `1 tempo 120` and `2 meter 6/8`, it puts bar 3 on frame 11,568 at 24
  frames a second, where a musician means 72. With no later cue, the burn succeeds. It's like `4=120`,
  which is refused.
- **The plan can show a tempo that isn't the line's own.** With `2 fermata 3s`, `2 tempo 60`,
  `2:2 tempo 90` and a hit, both tempo rows say 90. That's the second open question in NOTES.md.
- **A bad $TMPDIR shows only partway through.** Short burns pass, and an HD one fails once it has 16 MB
  of covered pixels. It leaves no folder.
- **Ctrl-\ leaves the hidden unfinished folder,** as `kill -9` does. It held 2.8 GB after two seconds.

The owner has already settled these, which are still so:

- Without `--frames`, `remove damaged -o - | burn` wrote 59 of 60 frames, and `burn` exited with 0.
- A burned folder whose reel is a link to elsewhere is refused, and so is a link that leads out of /tmp.
- On full-range film a flash is 235, which is darker than the picture's white.

### What I tried

- 7,300 random sheets against a model of my own, mixing fermatas, hits, meters, locked cues and `end`.
  For each I compared the whole plan, the bars, flashes and counter in every frame's brightness, and
  the bytes after `remove` and `redraw`.
- About 50 odd lines, including each refusal in the fermata's ticket and the largest bar and length.
- Pictures from 1 to 65,535 pixels a side in every sampling, extreme pixel aspects, odd header and
  FRAME lines, and a 7.5 GB HD reel, of which I looked at one frame. There's no player here.
- A small burned folder, cut at every byte and changed at every byte. `remove` either failed or gave
  the original, and never wrote a wrong byte.
- Files replaced or cut while in use, links, odd names, an output inside its input, a reel burned
  twice, two reels joined, `remove` piped into `burn`, pipes stalled for 75 s, a full or closed output,
  two burns to one name, and signals.

## 2027-01-09, at 1d05be7

I looked where the review above didn't, and found no new bug. The code hasn't changed since, so its bug
is still open.

### For the owner to decide

I saw each of these. The first two could cost you footage once the original is gone.

- **One changed byte locks away the rest of the reel.** I burned examples/chase.cues on 240 frames, and
  changed one pixel of frame 10 in reel.y4m. `remove` and `redraw` then fail and leave no folder, and
  `remove -o -` gives frames 0 to 9. That keeps rule 4, but no command can get the 229 undamaged frames
  that follow.
- **`burn` in place of `redraw` succeeds with no warning.** `burn revised.cues take1/reel.y4m -o take2`
  draws the new cues over the old ones, though `covered` lies beside its input. `remove take2` then gives
  take1's burned reel. So whoever deletes take1 as out of date has lost the clean picture.
- **`plan` takes a rate's nickname at its value.** Take `1 tempo 132` and a flash on each of bars 2 to 659,
  which is twenty minutes. `--rate 23.976` puts 10 flashes a frame from where 24000/1001 does, such as bar
  125 on 5,405 for 5,406. `--rate 23.98` moves 590 of them, and the last by five frames. `--rate 29.97`
  moves 10 against 30000/1001. `burn` takes the reel's own rate, so only the plan misleads.
- **`redraw` finds a cue past the end only after writing the whole reel,** and has no `--frames`. That took
  17 s for 100 seconds of HD, where `burn --frames 2400` refused the same sheet at once.
- **A second Ctrl-C leaves the hidden unfinished folder,** if it comes while the film in it is being
  deleted. I sent two, 0.3 s apart, late in a 7.5 GB burn. The film was gone, and only 8 KB was left.
- **An HD burn took 23 to 29 MB of memory,** from 4:2:0 to 4:4:4, where README.md says 20.

### What I tried

- The color planes: 300 random sheets of streamers in 4:2:0, 4:2:2 and 4:4:4, at odd and even sizes,
  against a model of my own. I looked at frames with five lanes, a flash and the counter, on green and
  on white. There's still no player here.
- Round trips of a 13 GB `covered`, of grainy HD in those three samplings, of frames that are all zeros
  up to 4096x2160, and of 30 redraws in a row.
- Paths outside /tmp: `.` and `..`, linked folders, another disk, a folder shared by a group, and
  /dev/stdin. Also ten forms of $TMPDIR, with enough covered pixels to need it.
- Non-blocking pipes, FRAME lines that arrive a few bytes at a time, a socket, closed standard streams,
  and limits on file size and open files. One Ctrl-C or SIGTERM, as late as the last frame, left nothing.
- Another take's `covered`, a frame added to a burned reel, and its header edited. Each is refused.
- About 30 more odd lines and encodings, 5,000-digit numbers, and which late cue `--frames` names.
- The speed of 14 other kinds of long sheet. A hit on every beat, thousands of fermatas or locked cues,
  100,000 meters and 300,000 flashes each take under a second to plan or to burn on a tiny picture. The
  slowest had 24 tempos a beat for twenty minutes, and took 4 s to plan and 14 s to burn.
