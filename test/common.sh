# What the scripts in this folder share. Each begins by reading it, from the project's top. It has no
# first line that starts with #!, so it isn't run as a test itself.
set -eu

package=$(pwd)
work=$(mktemp -d)
trap 'rm -rf "$work"' EXIT

# Builds load/NAME.stet as $work/NAME. Takes the name, and then any options for the build.
build() {
  program=$1
  shift
  stet build "$package/load/$program.stet" "$@" -o "$work/$program"
}

# Makes a program that imports the package, and goes to its folder. Its src/main.stet is the
# script's to write.
new_importer() {
  stet new "$work/app" tool empty
  cd "$work/app"
  stet add "$package" local/visited
}
