# Lets a script use the package as its users do, from a new program outside it.
package=$(pwd)
work=$(mktemp -d)
trap 'rm -rf "$work"' EXIT
cd "$work"

expect() {
  [ "$1" = "$2" ] || { printf 'expected: %s\nbut got: %s\n' "$2" "$1"; exit 1; }
}

# Prints the README's example with this number, counting from 1.
example() {
  awk -v wanted="$1" '/^```/ { inside = /^```stet/ && ++seen == wanted; next } inside' \
    "$package/README.md"
}

# Releases standard input as a program with this name. A second argument is added to its limits.
release() {
  stet new "$1.project" tool empty > /dev/null
  (
    cd "$1.project"
    cat > src/main.stet
    [ $# = 1 ] || echo "  $2" >> package.stet
    stet add "$package" local/quiet
    stet release
  ) >&2
  cp "$1.project/out/main" "$1"
}
