#!/bin/sh
# README.md's code is released unchanged in a new program, and prints what README.md says. Its loop
# has to be the one that demo/station.tests tests.
set -eu
. test/caller.inc

# Fails unless the released program prints this line, and README.md has it too.
expect_printed() {
  expect_same "$(out/main)" "$1"
  grep -qF "$1" "$package/README.md" || { echo "README.md doesn't give: $1" >&2; exit 1; }
}

new_caller
readme_file example.stet > src/main.stet
stet release
expect_printed "2027-01-07T06:00:00.000Z: 26152.2 from 60 good minutes"

readme_file station.stet > src/station.stet

# Inside the package's own folder, the import has no scope.
sed -n 's|^import particles|import station/particles|; /^import/,$p' "$package/demo/station.stet" |
  diff -u --label demo/station.stet --label README.md - src/station.stet

readme_file main.stet > src/main.stet
stet release
expect_printed "2027-01-07T06:00:00.000Z: 26152.2 at 92%, with 0 minutes capped"
