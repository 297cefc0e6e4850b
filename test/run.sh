#!/bin/sh
# Runs the built program, $PROGRAM, on a GIF that it didn't write itself, and on its own demo.
set -e
. "$(dirname "$0")/blink.sh"

"$PROGRAM" compile blink.gif -o blink.cart
"$PROGRAM" play blink.cart --ppm -o - | cmp - expected.ppm

# What's played compiles to the same cartridge.
"$PROGRAM" play blink.cart -o played.gif
"$PROGRAM" compile played.gif -o again.cart
cmp blink.cart again.cart

# The demo fits the console as it comes.
"$PROGRAM" demo -o demo
"$PROGRAM" compile demo/sunset.gif demo/waterfall.gif demo/windows.gif -o demo.cart
"$PROGRAM" play demo.cart -o demo.gif
