# Helpers for the scripts that try the package as its users do. They start in the package's folder.
package=$PWD
caller=$(mktemp -d)
trap 'rm -rf "$caller"' EXIT

# Makes an empty program that has added the package as README.md says, and goes to its folder.
new_caller() {
  stet new "$caller/logger" tool empty > /dev/null
  cd "$caller/logger"
  stet add "$package" station/particles > /dev/null
}

# Prints the code in README.md whose fence is marked file=$1.
readme_file() {
  awk -v fence="\`\`\`stet file=$1" '/^```/ { inside = $0 == fence; next } inside' "$package/README.md"
}

# Fails unless the two are the same.
expect_same() {
  [ "$1" = "$2" ] || { printf 'got:      %s\nexpected: %s\n' "$1" "$2" >&2; exit 1; }
}

# Releases README.md's loop with $1 channels and a capacity of $2. It has to report one valid hour.
release_loop_at() {
  echo "$1 channels, and a capacity of $2"
  readme_file station.stet |
    sed "s/const channels = .*/const channels = $1/; s/const capacity = .*/const capacity = $2/" \
    > src/station.stet
  expect_same "$(grep -c -e "const channels = $1\$" -e "const capacity = $2\$" src/station.stet)" 2
  readme_file main.stet | sed 's/counts: \[[^]]*\]/counts: [0; channels]/' > src/main.stet
  stet release
  expect_same "$(out/main)" "2027-01-07T06:00:00.000Z: 0.0 at 92%, with 0 minutes capped"
}
