# streamers

Burns a conductor's streamers, flashes and bar counts into film, from a tempo map. Beats become
frames by exact fractions, so nothing drifts at rates such as 24000/1001. The covered pixels are
saved, so you can redraw a revised cue, or take the overlays off, without the original footage.

## Try it

Build it with `stet build -o streamers`. Film is YUV4MPEG2 (.y4m) with 8-bit samples. This makes ten
gray seconds of it, and burns them:

    python3 -c 'print("YUV4MPEG2 W640 H360 F24000:1001\n" + ("FRAME\n" + "\x7f" * 345600) * 240, end="")' > raw.y4m
    ./streamers plan examples/chase.cues --rate 24000/1001    # lists each cue's frame and lane
    ./streamers burn examples/chase.cues raw.y4m -o take1     # play take1/reel.y4m

    sed 's/tempo 132/tempo 138/' examples/chase.cues > revised.cues
    ./streamers redraw revised.cues take1 -o take2
    ./streamers remove take2 -o clean
    cmp clean/reel.y4m raw.y4m

`-o` names a new folder, and nothing is ever overwritten. A burned folder has `reel.y4m`, and
`covered`, which is about a hundredth of its size in our HD tests. Keep the two together and
unchanged. `burn` reads standard input if the reel is `-`, and `remove` writes standard output with
`-o -`, so either can be piped to a converter such as ffmpeg, which calls the format `yuv4mpegpipe`.

The exit code is 1 if the cues or the film are refused, and 2 for a wrong command line or a file that
can't be read or written. An HD reel goes about as fast as the disk can copy it, in 20 MB of memory.

## Cue sheets

Lines may come in any order, and `#` starts a comment. A place is `BAR` or `BAR:BEAT`, counting from
1. A number may be whole, a decimal or a fraction, so `5:2.5` is the "and" of two, and `5:4/3` is the
second triplet of beat one. A time is in seconds, as `2.5s`, or in frames, as `48f`.

| Line | Meaning |
|-|-|
| `start 1s` | When bar 1 begins. Without this, it's on the reel's first frame, which is frame 0. |
| `1 tempo 132` | Quarter notes a minute, from this place on. Bar 1 needs a tempo. |
| `4 tempo 3/8=88` | A tempo in another note, here dotted quarters. |
| `4 meter 6/8` | The meter from this bar on, where 6/8 has six beats. It's 4/4 to begin with. |
| `3 streamer 3s red` | A bar that crosses the picture and reaches the right edge at this place. It's 2s and white unless you say. The other colors are green, blue and yellow. |
| `3 flash` | A white disc in the middle of the picture. |
| `6 end` | Where the counter stops. Without this, it runs to the end of the reel. |

## What's proved

- Adding, subtracting, multiplying, dividing and comparing fractions is exact, and rounding one gives
  the nearest whole number. Reading a sheet, and adding up its tempos with those fractions, is only
  tested.
- A schedule has as many streamers and flashes as its sheet has cues.
- Streamers that are on screen together get different lanes, and those lanes share no row.
- A streamer's position follows a steady speed to within 1/256 of a pixel, and is at the end of its
  travel on its last frame and no earlier. Painting it there is only tested.
- The check at the end of a reel passes just when every cue's frame was in the reel.

## What's checked on every run

Each restored frame has to match the original's CRC-64, or the command fails and names the frame.

## What's tested

- Frames for beats, against a plain model. Also the arrivals in the pixels of a three-hour reel, with
  a new tempo on every beat, against Python's fractions.
- That removing restores every byte, for generated piles of overlays in each sampling, and that a
  redraw equals a fresh burn. The compression is compared with a plain version.
- That damaged files are refused, and that a kill, a power cut, a failing disk or a second run leaves
  an output folder whole or absent.
