#!/bin/sh
# Gives the built program, $PROGRAM, the outputs that take a real machine: devices, pipes, links, and
# files that turn up while it runs.
set -e
. "$(dirname "$0")/blink.sh"
"$PROGRAM" compile blink.gif -o blink.cart

# ## compile

# A device, or a pipe behind /dev/stderr, is written without being read.
"$PROGRAM" compile blink.gif -o /dev/null
"$PROGRAM" compile blink.gif -o /dev/stderr 2>&1 > /dev/null | cmp - blink.cart

# But a named pipe can't be written, and gives exit 3.
mkfifo pipe
for outputs in "-o pipe" "-o piped.cart --map pipe"; do
  code=0
  "$PROGRAM" compile blink.gif $outputs 2> piped.txt || code=$?
  test $code = 3
  grep -q "pipe: it's a pipe" piped.txt
done

# A file that turns up at the output's name during a compile is kept. The pipe holds the compile up.
mkfifo slow.gif
{ echo ideas > late.txt; cat blink.gif; } > slow.gif &
"$PROGRAM" compile slow.gif -o late.txt 2>&1 | grep -q "isn't a cartridge"
wait
test "$(cat late.txt)" = ideas

# The map can't take the cartridge's file, even through a link that leads nowhere yet.
"$PROGRAM" compile blink.gif -o one --map ./one 2>&1 | grep -q "both name"
test ! -e one
ln -s one link
"$PROGRAM" compile blink.gif -o one --map link 2>&1 | grep -q "both name"
cmp one blink.cart

# ## play

# Playing to a stream or a device replaces nothing, even if the shell has put a file behind it.
"$PROGRAM" play blink.cart -o /dev/null
"$PROGRAM" play blink.cart --ppm -o /dev/stdout | cmp - expected.ppm
for out in - /dev/stdout /dev/stderr /dev/fd/3; do
  "$PROGRAM" play blink.cart --ppm -o $out >> four.ppm 2>&1 3>&1
done
cat expected.ppm expected.ppm expected.ppm expected.ppm | cmp - four.ppm

# But a file that's named is kept, even if it's also standard output.
"$PROGRAM" play blink.cart -o late.txt 2>&1 >> late.txt | grep -q -e --replace
test "$(cat late.txt)" = ideas

# Of two plays to one name, the one that finishes later keeps the other's file.
"$PROGRAM" demo -o demo
"$PROGRAM" compile demo/sunset.gif demo/waterfall.gif demo/windows.gif -o demo.cart
mkdir both
"$PROGRAM" play demo.cart --frames 3000 -o both/out 2> slow.txt &
slow=$!
while test -z "$(ls -A both)"; do sleep 0.01; done
kill -STOP $slow
"$PROGRAM" play blink.cart --ppm -o both/out || true
kill -CONT $slow
wait $slow || test $? = 2
grep -q -e --replace slow.txt
cmp both/out expected.ppm
test "$(ls -A both)" = out
