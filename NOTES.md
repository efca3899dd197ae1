# Notes

## Open questions
None.

## Rules that must always hold
1. Each streamer reaches the edge on the frame nearest its beat, however long the reel is and however
   often the tempo changes. Flashes and the counter land on that frame too. A cue that's locked to
   picture lands on its timecode's frame, whatever the music does.
2. Two streamers that are on screen together never share a row of the picture.
3. No cue is dropped. If one can't be drawn, the whole run fails and says which. That's one that falls
   after the reel's last frame, or a streamer among more overlapping ones than the picture has rows for.
4. Removing the overlays gives back every byte of the original reel, or else fails. It never gives a
   wrong frame, even to a pipe before it fails, unless `--salvage` was asked for and has named that frame.
5. Redrawing a burned reel gives just what burning the original would.
6. No run destroys footage or saved pixels, and a burned reel's file never appears without its saved
   pixels.
7. A folder that any earlier version burned still comes off.
8. When the reel's length is stated, a burn succeeds only if its reel has just that many frames.
9. Each hit's place sounds at exactly the time that it names, whatever tempos, meters, fermatas and
   hits come before it.
10. A timecode names one frame, and the plan prints that frame as the same timecode.
11. A held beat lasts exactly as long as its fermata says, whatever tempos and hits fall on it or
    around it.

## Other rules

### Reading a sheet
- A sheet is UTF-8. Its lines, and so its comments, end at any of Unicode's line breaks, such as LF,
  CR LF, a lone CR or a word processor's line separator.
- A tempo's note is a fraction of a whole note. One that's 2 or more and has no slash is refused, since
  4 could mean a quarter note. `1=30` and `0.25=120` are taken as written.
- Two tempos, meters, fermatas or hits at one place are refused, by the later line. Two cues at one
  place are both kept.
- A fermata's beat is whole by its value, so `4:3.0` and `4:6/2` are both `4:3`.
- A rate that's halfway between two whole numbers has the greater as its timecode's count. If the count
  doesn't suit timecode, or drop-frame, the `reel` line is refused, even if it's the only timecode.
- Of several wrong timecodes the `reel` line's is named first, and then the one on the earliest line.
  Mistakes in writing a sheet are named before those, and a hit that can't be met after them.
- The limits are 65,535 pixels a side, a billion bars, 9,999 in a meter's numbers, 5,000 digits in a
  number other than `--frames`, and 2^32 frames to a cue.

### Timing
- A beat that's halfway between two frames lands on the later one.
- When the meter changes, a quarter note keeps its length. A tempo changes at once, so an accelerando
  is written as a tempo on each beat.
- A hit may be inside a held beat, and each side of it has its share of the fermata's length.
- A hit that fermatas alone rule out is refused with a message about the tempo, though no tempo would
  help.
- `end` stops only the counter. Later cues are still drawn, and the plan still gives a locked one's
  BAR:BEAT.
- The plan's rows for tempos, fermatas and hits may be any number of frames away. It prints hours past
  99 with more digits, though a sheet can't name them.

### Drawing
- A streamer's length is rounded to whole frames. One that would set off before the reel begins is
  already partway across on frame 0.
- A streamer's stripe is 1/120 of the picture's width, and at least two pixels. On a picture one or two
  pixels wide it's one pixel, so on the first it's at the edge for its whole flight.
- Stripes and flashes have a black rim, so that a white one shows against snow or sky. It's 1/640 of the
  picture's width, rounded down, and at least a pixel. A stripe has it on both sides. A flash has it all
  around, with soft edges, and where pixels aren't square it's measured in rows, to be even as projected.
- A streamer that's alone has the picture's full height. A chain of overlapping ones splits it into as
  few equal lanes as will do, and each keeps its lane. Those that set off together take lanes in order
  of exact arrival time, and then of line. A lane needs two rows, apart from the last.
- A flash is solid on its frame, and fades over the next two. It's round as projected, by the reel's
  pixel aspect.
- The counter shows BAR:BEAT at the bottom left, and is yellow on a downbeat. It's cut off on a picture
  too small to hold it.
- Overlays don't follow the reel's color range or interlacing. Colors are in BT.709's video range, so on
  full-range film white is a light gray. An interlaced reel is drawn on by whole frames, so a stripe
  moves only on every other field.

### Reels and folders
- With `--frames N`, a cue on frame N or later is refused once the reel's header is read. A reel that's
  short, even inside a frame, is refused with both counts. A longer one is refused as soon as frame N
  begins, and anything else after the last frame counts as damage.
- `redraw`, or a burn without `--frames`, finds a cue past the end only after the whole reel. With or
  without it, the message names the cue with the earliest frame, and a streamer before a flash on the
  same one.
- Two kinds of symbolic link are refused, with exit 2. `remove` and `redraw` refuse a burned folder
  whose reel.y4m or `covered` is a link that leads out of that folder. An output path is refused if it
  goes through a link in /tmp or $TMPDIR that leads out of there.
- If a reel.y4m has a file called `covered` beside it that can't be read, `burn` fails with exit 2,
  since it can't tell whether the reel is burned. A `covered` is this program's if its first line is.
- `--salvage` doesn't name a frame that was changed only where an overlay hid the picture, since it's
  restored all the same.
- While burning, covered pixels beyond 16 MB wait in a temporary file, in $TMPDIR or /tmp. So a bad
  $TMPDIR shows only once the covered pixels need it.
- Ctrl-C, SIGTERM or a hangup removes the unfinished folder. `kill -9` or a power cut leaves it hidden
  beside the output, as `.partial-tree-of-NAME`, and Ctrl-\ or a second Ctrl-C can too. It stays until
  you delete it or write to that name again.
