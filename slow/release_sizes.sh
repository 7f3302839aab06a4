#!/bin/sh
# Releases the loop at the smallest sizes, at very large ones, and at some that are drawn anew on
# each run. It takes a few minutes. Run it from the package's folder.
set -eu
. test/caller.inc

# Prints a number from 1 to $1.
draw() { echo $(($(od -An -N2 -tu2 /dev/urandom) % $1 + 1)); }

new_caller
release_loop_at 1 1
release_loop_at 2 2
release_loop_at 1000 3
release_loop_at 3 100000
release_loop_at 64 8760
for _ in 1 2 3 4 5; do release_loop_at "$(draw 256)" "$(draw 1000)"; done
