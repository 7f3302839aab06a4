#!/bin/sh
# A caller's release proves the package's guards again, for its own sizes. slow/ has many more.
set -eu
. test/caller.inc

new_caller
release_loop_at 32 168
release_loop_at 5 48
