# Lets a script use the package as its users do, from a new program outside it.
package=$(pwd)
work=$(mktemp -d)
trap 'rm -rf "$work"' EXIT
cd "$work"

expect() {
  [ "$1" = "$2" ] || { printf 'expected: %s\nbut got: %s\n' "$2" "$1"; exit 1; }
}

# Prints the example with this number, counting from README.md's and on through docs/examples.md.
example() {
  awk -v wanted="$1" '/^```/ { inside = /^```stet/ && ++seen == wanted; next } inside' \
    "$package/README.md" "$package/docs/examples.md"
}

# Makes standard input the main file of NAME.project. A second argument is added to its limits.
new_program() {
  stet new "$1.project" tool empty > /dev/null
  cat > "$1.project/src/main.stet"
  [ $# = 1 ] || echo "  $2" >> "$1.project/package.stet"
  (cd "$1.project" && stet add "$package" local/quiet)
}

# Does the same, and releases it as NAME.
release() {
  new_program "$@"
  (cd "$1.project" && stet release)
  cp "$1.project/out/main" "$1"
}
