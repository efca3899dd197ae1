# Notes

## Open questions
- **What are "raw frames"?** Taken to be YUV4MPEG2 with 8-bit samples. It's uncompressed, states its
  frame rate as an exact fraction, and ffmpeg reads and writes it through pipes.
- **Which frame is nearest a beat that's halfway between two?** Taken to be the later one.
- **What if a cue can't be drawn,** because it falls after the reel's last frame, or more streamers
  overlap than the picture has rows for? "None is dropped", so the whole run is refused.

## Rules that must always hold
1. Each streamer reaches the edge on the frame nearest its beat, however long the reel is and however
   often the tempo changes. Flashes and the counter land on that frame too.
2. Two streamers that are on screen together never share a row of the picture.
3. No cue is dropped. If one can't be drawn, the run fails and says which.
4. Removing the overlays gives back every byte of the original reel, or else fails. It never gives a
   wrong frame.
5. Redrawing a burned reel gives just what burning the original would.
6. No run destroys footage or saved pixels, and a burned reel's file never appears without its saved
   pixels.
