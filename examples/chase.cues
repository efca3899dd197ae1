# A short chase, for ten seconds of film.
start 1s

1      tempo 132
1      streamer 1s green   # the music starts
1      flash

3      streamer 3s red     # the door bursts open
3      flash
3:2.5  streamer            # and slams

4      meter 6/8
4      tempo 3/8=88
5:4    streamer 36f yellow
5:4    flash
6      end
