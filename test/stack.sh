#!/bin/sh
# Checks that making a Scratch and writing a dump take only a little stack, whatever its size. No
# claim can say that, but the release of a C library works out what its frames take.

. test/setup.sh
enter_project package

limit=8192

for size in 1 64 4096 65536; do
  with_scratch "$size" handler.stet > handler.stet
  stet release handler.stet --lib c --target x86_64-linux-gnu -o "out/$size"
  used=$(sed -n 's/^#define handler_stet_own_stack //p' "out/$size/handler.h")
  echo "With Scratch<$size>, the handler takes $used bytes of stack, and the limit is $limit."
  [ "$used" -le "$limit" ]
done
