# For scripts that use the package as a caller would. They source this from the package's folder.
package=$PWD
scratch=$(mktemp -d)
trap 'rm -rf "$scratch"' EXIT

# Prints README.md's first or second example.
example() {
  awk -v wanted="$1" '/^```/ { is_on = /stet/ && ++count == wanted; next } is_on' \
    "$package/README.md"
}

# Makes a project of this name with no program yet, adds the package as README.md says, and goes
# there.
new_shop() {
  cd "$scratch"
  stet new "$1" tool >/dev/null
  cd "$1"
  rm -r src/rules.stet src/main.stet src/main.tests test
  stet add "$package" shop/rows >/dev/null
  echo "  may use Random" >>package.stet
}

# Adds the limit that README.md gives for its saving example.
allow_files() {
  limit=$(grep -o 'may edit [^`]*' "$package/README.md")
  awk -v limit="$limit" '{ print } /^limits/ { print "  " limit }' package.stet >package.new
  mv package.new package.stet
}

expect_same() {
  if [ "$1" != "$2" ]; then
    printf 'Got:\n%s\nExpected:\n%s\n' "$1" "$2"
    exit 1
  fi
}
