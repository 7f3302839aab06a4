#!/bin/sh
# README.md's example, unchanged, is released in a new program, and prints what README.md says.
set -eu
. test/caller.inc

new_caller
example > src/main.stet
stet release
expect_same "$(out/main)" "$(sed -n 's/^That prints `\([^`]*\)`.*/\1/p' "$package/README.md")"
