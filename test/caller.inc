# Helpers for the scripts that try the package as its users do. They start in the package's folder.
package=$PWD
caller=$(mktemp -d)
trap 'rm -rf "$caller"' EXIT

# Makes an empty program that has added the package as README.md says, and goes to its folder.
new_caller() {
  stet new "$caller/logger" tool empty > /dev/null
  cd "$caller/logger"
  stet add "$package" station/particles > /dev/null
}

# Prints README.md's example.
example() {
  awk '/^```/ { inside = /^```stet/; next } inside' "$package/README.md"
}

# Fails unless the two are the same.
expect_same() {
  [ "$1" = "$2" ] || { printf 'got:      %s\nexpected: %s\n' "$1" "$2" >&2; exit 1; }
}
