# Helpers for the scripts that try the package as its users do. They start in the package's folder.
package=$PWD
caller=$(mktemp -d)
trap 'rm -rf "$caller"' EXIT

# Makes an empty program that has added the package as README.md says, and goes to its folder.
new_caller() {
  stet new "$caller/logger" tool empty > /dev/null
  cd "$caller/logger"
  stet add "$package" station/particles > /dev/null
}

# Prints README.md's example.
example() {
  awk '/^```/ { inside = /^```stet/; next } inside' "$package/README.md"
}

# Fails unless the two are the same.
expect_same() {
  [ "$1" = "$2" ] || { printf 'got:      %s\nexpected: %s\n' "$1" "$2" >&2; exit 1; }
}

# Releases README.md's example with $1 channels and a capacity of $2. It has to report one valid hour.
release_example_at() {
  echo "$1 channels, and a capacity of $2"
  example | sed "s/<3, 24>/<$1, $2>/g; s/<3>/<$1>/g; s/\[24_000, 900, 3\]/[0; $1]/" > src/main.stet
  stet release
  expect_same "$(out/main)" "2027-01-07T06:00:00.000Z: 0.0 at 92%, with 0 minutes capped"
}
