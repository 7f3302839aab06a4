#!/bin/sh
# Stations copy README.md's loop, so it has to pass the tests of the demo's. This puts that loop and
# its settings in the demo, and connects it to the demo's uplink.
set -eu
. test/caller.inc

new_caller
{
  sed -e 's|^import particles|import station/particles|' \
    -e '/^const settings/,/^}/d' \
    -e '/^type Station/,/^fn print_report/{/^fn print_report/!d;}' "$package/demo/main.stet"
  example | sed -e '/^import/d' -e '/^\/\/ Stands in/,$d' \
    -e '/^fn Station.step/s/) {$/, edit uplink: Uplink) {/' \
    -e 's/ upload(hour) / uplink.send(hour) /'
} > src/main.stet

# The made-up morning's figures are for the demo's own settings.
sed '/^test "every hour is uploaded in order/,/^}/d' "$package/demo/main.tests" > src/main.tests
stet test --thorough
