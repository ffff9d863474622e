#!/bin/sh
# Holds every call to one sector's buffer, and 1.5 KiB of call frames, most of them the checksum's.
#
# A C library's header says how much stack each export needs on its deepest path. A freestanding
# build refuses a heap and recursion, and Stet has no globals, so that's all the memory there is.
set -eu

limit=$((4096 + 1536))
out=$(mktemp -d)
trap 'rm -rf "$out"' EXIT
stet build test/stack/bootloader.stet --lib c --freestanding -o "$out"

for call in boot confirm status stage progress begin resume write finish clear_spare; do
  bytes=$(sed -n "s|^// $call .* take about \([0-9]*\) bytes of stack.*|\1|p" "$out/bootloader.h")
  echo "$call needs ${bytes:?the header has no figure for $call} bytes of stack, and may have $limit"
  [ "$bytes" -le "$limit" ]
done
