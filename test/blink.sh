# The shell scripts begin with this. It saves blink.gif, which is written by hand and has one pixel
# that's red and then blue, and expected.ppm, which is how that has to play.
printf 'GIF89a\1\0\1\0\200\0\0\377\0\0\0\0\377' > blink.gif
printf ',\0\0\0\0\1\0\1\0\0\2\2\104\1\0,\0\0\0\0\1\0\1\0\0\2\2\114\1\0;' >> blink.gif
printf 'P6\n1 1\n255\n\377\0\0P6\n1 1\n255\n\0\0\377' > expected.ppm
