reel   01:00:00:00
start  01:00:01:00

1            tempo 132
01:00:00:12  flash              # a warning, before the music
3            hit 01:00:04:18    # the door bursts open
3            streamer 3s red
01:00:05:16  streamer 1s green  # a glass falls
4            tempo 100
5            hit 01:00:08:22    # cut to black
5            flash
