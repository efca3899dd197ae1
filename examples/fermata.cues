1    tempo 120
2:3  fermata 3s       # "I never said that I'd come back."
2:4  streamer 1s red  # the music goes on
3    flash
