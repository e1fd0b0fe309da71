# The scripts that try the package as a user would read this in. It isn't a test by itself.

package=$PWD
importers=$package/importers
scratch=$(mktemp -d)
trap 'rm -rf "$scratch"' EXIT

# Makes a program that adds the package from the folder $1, and goes there.
new_program() {
  stet new "$scratch/user" tool empty
  cd "$scratch/user"
  stet add "$1" me/fairdraw
  rm -f src/main.tests
}

# The same, for a library whose file is games.stet.
new_library() {
  mkdir "$scratch/games"
  cd "$scratch/games"
  stet new . package empty
  stet add "$1" me/fairdraw
}
