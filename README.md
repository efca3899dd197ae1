# streamers

When musicians record a film's score, the conductor watches the picture and has to reach certain beats
just as something happens in it. A *streamer* gives warning of such a beat. It's a stripe that crosses the
screen from left to right, and reaches the edge on the beat.

This command draws streamers on film, along with round flashes and a counter of bars and beats. You give
it the film and a *cue sheet*, a text file that lists the tempos and the beats to mark. Drawing these
overlays into the frames is called *burning*. It works in exact fractions, so nothing drifts, even at a
rate such as 24000/1001 frames a second. It also saves the pixels that it covers, so you can redraw a
revised cue, or take the overlays off, without the original footage.

## Try it

Build the program with `stet build -o streamers`. This cue sheet is examples/chase.cues. Most of its lines
give a bar, or a bar and a beat, and then what happens there:

    # A short chase, for ten seconds of film.
    start 1s

    1      tempo 132
    1      streamer 1s green   # the music starts
    1      flash

    3      streamer 3s red     # the door bursts open
    3      flash
    3:2.5  streamer            # and slams

    4      meter 6/8
    4      tempo 3/8=88
    5:4    streamer 36f yellow
    5:4    flash
    6      end

`./streamers plan examples/chase.cues --rate 24000/1001` prints the frame that each cue lands on.
Streamers that are on screen together each get a *lane*, which is a share of the picture's height.

    place        frame  cue
    1               24  green streamer from frame 0, in lane 1 of 1
    1               24  flash
    3              111  red streamer from frame 39, in lane 1 of 2
    3              111  flash
    3:2.5          128  white streamer from frame 80, in lane 2 of 2
    5:4            204  yellow streamer from frame 168, in lane 1 of 1
    5:4            204  flash

The film, or *reel*, has to be YUV4MPEG2 (.y4m) with 8-bit samples, in 4:2:0, 4:2:2, 4:4:4 or mono, and
any other is refused. These commands make ten gray seconds of it, and burn the cues into them. You can
then play take1/reel.y4m.

    python3 -c 'print("YUV4MPEG2 W640 H360 F24000:1001\n" + ("FRAME\n" + "\x7f" * 345600) * 240, end="")' > raw.y4m
    ./streamers burn examples/chase.cues raw.y4m -o take1

If the tempo changes, `redraw` makes a new take from the old one. `remove` takes the overlays off, and
`cmp` finds no difference from the original.

    sed 's/tempo 132/tempo 138/' examples/chase.cues > revised.cues
    ./streamers redraw revised.cues take1 -o take2
    ./streamers remove take2 -o clean
    cmp clean/reel.y4m raw.y4m

## Using the commands

`-o` names a new folder, and nothing is ever overwritten. A burned folder has `reel.y4m`, and
`covered`, which is about a hundredth of its size in our HD tests. Keep the two together and
unchanged. `burn` reads standard input if the reel is `-`, and `remove` writes standard output with
`-o -`, so either can be piped to a converter such as ffmpeg, which calls the format `yuv4mpegpipe`.

`burn` refuses a `reel.y4m` that has this program's `covered` beside it, or a symbolic link to one,
since it would take the old overlays for the picture. Use `redraw` on that folder. A burned reel that's
piped, moved, copied or renamed can't be recognized, and burns like any other.

The film doesn't state its length. So if a pipe or a file stops just between two frames, after the
last cue, `burn` takes that for the reel's end and succeeds. To rule that out, state the length:

    ./streamers burn examples/chase.cues - -o take3 --frames 240 < raw.y4m

The burn then fails, and leaves no folder, unless the reel has just that many frames. A cue that
would land past them is refused before any frame is read.

`plan` has no film to ask, so give it the reel's `--rate`. A decimal with one of these values is a
nickname. Any other decimal, any fraction such as 2997/100, and a reel's own header are taken as written.

| Nickname | Rate |
|-|-|
| 23.976 or 23.98 | 24000/1001 |
| 29.97 | 30000/1001 |
| 47.95 or 47.952 | 48000/1001 |
| 59.94 | 60000/1001 |
| 119.88 | 120000/1001 |

The exit code is 1 if the cues or the film are refused, and 2 for a wrong command line or a file that
can't be read or written. An HD reel goes about as fast as the disk can copy it, in 30 MB of memory.

The program may read any file that you can. It needs that because `burn` looks for `covered` beside its
reel, which is a file that no argument names, and no narrower limit in package.stet can allow just that
one. It may write only the output that you name, and files in $TMPDIR or /tmp. It can't use the
network or run other programs.

## A damaged reel

`remove` and `redraw` fail at the first frame whose picture or saved pixels have changed so that it can't
be restored. To get the rest of the film:

    ./streamers remove take1 -o rescued --salvage

This restores every frame that it can, to a folder or a pipe. Any other is written just as it stands in
the burned reel, overlays and all, so the film keeps its length. Standard error names each of those, as
`frame 10`, counting from 0. The exit code is then 3, and the output is kept. With no damage it's a plain
`remove`.

A reel that has gained or lost frames is still refused, with exit code 1 and no folder. A cut file, a
changed header, or damage that hides where a frame or its saved pixels begin may be too. A pipe may have
had the earlier frames by then.

## Cue sheets

Lines may come in any order, and `#` starts a comment. A place is `BAR` or `BAR:BEAT`, counting from
1. A number may be whole, a decimal or a fraction, so `5:2.5` is the "and" of two, and `5:4/3` is the
second triplet of beat one. A time is in seconds, as `2.5s`, or in frames, as `48f`.
`start` and `hit` count those from frame 0, and take a timecode too.

| Line | Meaning |
|-|-|
| `reel 01:00:00:00` | Frame 0's timecode. A sheet with any timecode needs just one such line. |
| `start 1s` | When bar 1 begins. Without this, it's on the reel's first frame, which is frame 0. |
| `1 tempo 132` | Quarter notes a minute, from this place on. Bar 1 needs a tempo. |
| `4 tempo 3/8=88` | A tempo in another note, here dotted quarters. `4=120` is refused: write `1/4=120` for quarter notes, or `2/1=30` for breves. |
| `4 meter 6/8` | The meter from this bar on, where 6/8 has six beats. It's 4/4 to begin with. |
| `4:3 fermata 3s` | Holds this one beat for that long, in `s` or `f`. Then the music goes on in tempo. It draws nothing, and may be past the reel's end. |
| `3 streamer 3s red` | A stripe that crosses the picture and reaches the right edge at this place. It's 2s and white unless you say. The other colors are green, blue and yellow. |
| `3 flash` | A white disc in the middle of the picture. |
| `01:00:14:06 flash` | A streamer or a flash that's locked to picture. It lands on that frame whatever the music does, even before it starts. |
| `9 hit 01:00:26:12` | Fits the tempos so that this place sounds at exactly that time. It draws nothing, and may be past the reel's end. |
| `6 end` | Where the counter stops. Without this, it runs to the end of the reel. |

A tempo's count a minute is refused if it's written with a slash and is below 10, with or without a note
before it. That catches a metric modulation, such as `tempo 3/8=1/4`, and a meter, such as `tempo 6/8`.
Write the beats a minute instead. `20/2` and `1.5` are taken as written.

## Fermatas

This is examples/fermata.cues:

    1    tempo 120
    2:3  fermata 3s       # "I never said that I'd come back."
    2:4  streamer 1s red  # the music goes on
    3    flash

`./streamers plan examples/fermata.cues --rate 24` prints:

    place        frame  cue
    2:3             72  fermata until frame 144
    2:4            144  red streamer from frame 120, in lane 1 of 1
    3              156  flash

A fermata's row ends with the next beat's frame, and the counter stays on the held beat until then. Its
place is a whole beat of the bar's meter, so an eighth note in 6/8, and a beat can have only one. Its
length is above 0, isn't rounded, and may be shorter than the usual beat. Places inside the held beat are
spread evenly, so `2:3.5` is halfway through. A tempo that's set on the held beat, or inside it, is heard
from the next beat that isn't held.

## Timecode and hits

This spotting list is examples/spotting.cues, and fits the ten gray seconds above:

    reel   01:00:00:00
    start  01:00:01:00

    1            tempo 132
    01:00:00:12  flash              # a warning, before the music
    3            hit 01:00:04:18    # the door bursts open
    3            streamer 3s red
    01:00:05:16  streamer 1s green  # a glass falls
    4            tempo 100
    5            hit 01:00:08:22    # cut to black
    5            flash

`./streamers plan examples/spotting.cues --rate 24000/1001` prints:

    place        frame  timecode     cue
    -               12  01:00:00:12  flash
    1               24  01:00:01:00  tempo 127.872
    3              114  01:00:04:18  hit, then tempo 133.499
    3              114  01:00:04:18  red streamer from frame 42, in lane 1 of 2
    3:3.04         136  01:00:05:16  green streamer from frame 112, in lane 2 of 2
    4              157  01:00:06:13  tempo 101.135
    5              214  01:00:08:22  hit, then tempo 100.000
    5              214  01:00:08:22  flash

A locked cue's place is the BAR:BEAT at its frame, rounded down, or `-` before the music starts. In a
sheet with a hit, each tempo and hit has a row with what to set the click to from there on, in quarter
notes a minute. On a held beat, that's the tempo at the next one that isn't held.

**A timecode** is `HH:MM:SS:FF`, or `HH:MM:SS;FF` for drop-frame, with two digits in each part. Its
second has as many frames as the rate rounded to a whole number, which must be from 1 to 100. Drop-frame
needs 30 or 60, and skips `;00` and `;01` (to `;03` at 60) at the start of each minute that isn't a
multiple of ten. Hours don't wrap. A label is refused if it doesn't exist, is before the reel's, or has
another last separator than the `reel` line.

**A hit** multiplies all the tempos since the previous hit, or the start, by one exact factor. A tempo
that runs through a hit is split there, and after the last hit tempos are as written. The counter, `end`
and cues on beats all follow. A hit that needs a factor below 1/2 or above 2 is refused as a likely
typo, and so are one on the music's very start and two at one place. A hit never changes a held beat's
length, so the factor is the one that fits the other beats into the time that's left. If there are no
others, the fermatas have to fill the time exactly.

## How far you can trust it

Some of this program is *proved*, which means that the compiler has shown it to be right for every
possible input. The rest is *tested*, which means that it was right on all the examples that were tried.

It's proved that each cue gets the frame nearest its beat, however long the music is, and that hits and
fermatas are timed exactly. It's proved that each streamer in flight is given a stripe, and that no
two stripes share a row. It's also proved that taking the overlays off a frame gives back every byte.

Reading your cue sheet, printing the plan, painting the shapes, and reading and writing the files are
only tested. As a safeguard, each restored frame is compared with a checksum of the original, so damage
is reported to you. The three sections below give the details.

### What's proved

The proofs cover the arithmetic between reading and writing. None rules out a crash or running out of
memory, and they trust the claims of Stet's libraries. `stet prove --list-claims` has the exact words.

**Timing.** These take the sheet and the frame rate as they were read. Reading them is only tested,
including that no line is lost and that each BAR:BEAT becomes the right beat. So is all that `plan`
prints, including the tempos to set the click to.

- A beat's frame is the one nearest its exact time, under all the tempos, meters, fermatas and hits. A
  later beat never gets an earlier frame. src/tempo_map.stet defines that time, apart from the code that
  works it out.
- A held beat lasts exactly as long as its fermata says, whatever the tempos and hits, and the places
  inside it are spread evenly.
- Each hit's place sounds at exactly the time that it names. The tempos between two hits share one
  factor, and those after the last are as written.
- The hits are met unless one needs a factor outside 1/2 to 2. Which one the message names is only
  tested.
- A timecode is accepted just when it exists at that rate, has the reel's separator and isn't before
  the reel's. It names one frame, and that frame's timecode is the same one.
- Each cue is kept once, with its own frame, length and color, and a streamer's flight ends on that
  frame. A locked cue's frame is its timecode's.
- Every cue gets a frame, unless a timecode or a hit is refused, or a cue is 2^32 frames away or as long.
- A frame's count is the bar and beat of the last beat to have landed. There's a count from the music's
  first frame until its `end`, for at least a billion beats. Showing it is only tested.

**What's on each frame.** These are about which shapes are chosen for a frame. Painting them, on the
right frame of the film, is only tested.

- A frame has a stripe for every streamer in flight, and no other stripe. Stripes go on top of flashes
  and the counter.
- Each stripe has its streamer's color and its lane's rows, and no two share a row. Which lane it gets,
  how many lanes there are, and refusing a sheet that needs too many are only tested.
- A stripe follows a steady speed to within 1/256 of a pixel. It's at the right edge on its cue's frame,
  and no earlier, unless the picture is one pixel wide. Its width is only tested.
- There's a solid disc on just the frames that have a flash. Its size, place and color are only tested.
- The check for cues past the reel's end passes just when there are none. That a burn makes this check,
  and fails by it, is only tested.

**A stated length.** With `--frames N`, a burn succeeds only if the reel has just N frames. The proved
part is the count: a burn that's given N can't succeed unless it has counted N frames. These are only
tested:

- Noticing that a frame is cut short, or that the film goes on after the last one.
- Reading the option, accepting a reel of the right length, and refusing a late cue early.
- Writing each frame that's counted, and leaving no folder after a failure.

**Taking it off.** Removing the overlays from one frame always succeeds and gives back every byte, for
any picture and however the shapes overlap. That includes compressing the covered pixels and expanding
them again. Writing the two files, reading them back, and going through the reel a frame at a time are
only tested.

**Salvage.** Salvaging an undamaged frame gives back every byte too. Any other frame either comes to
match the CRC-64 that was saved for it, or is reported as lost and left just as it stands. Only
`remove --salvage` salvages a frame. Naming the lost frames, writing them and the exit code are only
tested.

### What's checked on every run

- Each restored frame has to match the original's CRC-64, or the command fails and names the frame.
  That's what catches a damaged file. With `--salvage`, the frame is named and the command goes on.
- Tempos, hits and cues are in order once they've been sorted, and each shape is inside the picture. The
  proofs rely on both, and the program would stop if either were false.

### What's tested

- Folders that were burned in the first format still come off. They're kept in test/archive/, with their
  originals. The proof only shows that the program agrees with itself, so this is what holds the
  format still.
- The frames for beats, from a sheet's text, match a plain model's. The arrivals in the pixels of a
  three-hour reel, with a new tempo on every beat, match Python's fractions.
- The whole plan for random spotting lists, up to hours of music with thousands of hits and fermatas,
  matches a plain model in Python. Every label in twelve minutes of each kind of timecode is tried, and
  the three sheets above plan as they're shown.
- A hit after an hour with a tempo on every beat is planned and burned in seconds. Other long sheets with
  a hit are tested for their time and for each tempo's row.
- No comment hides a cue, under any mix of line endings. A tempo's note and count are each read at their
  value or refused, however they're written.
- Each nickname means its rate however it's padded with zeros, and no rate near it does.
- A burned reel's pixels show each color, a round flash at several pixel aspects, and the yellow
  downbeat. The counter's digits and the flash's fading are right, and a shape keeps its color where
  pixels share theirs.
- The black rims of stripes and flashes are right in every pixel of a white picture, from 96x48 to
  1920x1080.
- Removing restores every byte of a whole reel, and a redraw equals a fresh burn. The compression is
  compared with a plain version.
- `--frames` changes no byte of a burn that succeeds, and refuses a reel that's shorter or longer, from a
  file or a pipe, without waiting for an endless one.
- `burn` refuses a burned folder's reel however its path is written, and takes no other file called
  `covered` for its own. Each take in a random run of commands comes off to the clean picture.
- `redraw` and `remove`, with or without `--salvage`, follow no link out of a burned folder.
- `--salvage` writes only the original's frames and those that it names, and gives up on no sound one,
  with random damage and with each byte of a small folder changed in turn.
- Damaged files are refused, and nothing is overwritten. A kill, a power cut, a failing disk or a second
  run leaves an output folder whole or absent, and Ctrl-C leaves no unfinished one.
