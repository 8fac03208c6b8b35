# Helpers for scripts that use the package from a project of their own, as README.md says to.
# Source this from the package's folder.
set -eu

package=$PWD
scratch=$(mktemp -d)
trap 'rm -rf "$scratch"' EXIT

# Prints the first block of code in language $2 that follows the heading $1 in README.md.
readme_block() {
  awk -v heading="$1" -v fence="\`\`\`$2" '
    $0 == heading { is_past_heading = 1 }
    is_inside && $0 == "```" { exit }
    is_inside { print }
    is_past_heading && $0 == fence { is_inside = 1 }
  ' "$package/README.md"
}

# Makes a project in a folder named $1 by README.md's own commands, gives it the program $2, and goes
# into it.
new_caller() {
  echo "== $1"
  mkdir "$scratch/$1"
  cd "$scratch/$1"
  eval "$(readme_block '## Getting started' sh | sed 's|PATH/TO/THIS/FOLDER|"$package"|')" > /dev/null
  printf '%s\n' "$2" > src/main.stet
}

# Adds the line $1 to the limits of the project's program.
allow() {
  printf '%s\n' "$1" > "$scratch/line"
  sed -i "/^limits /r $scratch/line" package.stet
}

# This uses an empty cache, since a caller's machine has none of the proofs that this one has found.
prove_and_release() {
  cache=$(mktemp -d "$scratch/cache.XXXXXX")
  STET_CACHE=$cache stet prove
  STET_CACHE=$cache stet release
}

expect_same() {
  [ "$1" = "$2" ] || { printf 'Expected:\n%s\nBut got:\n%s\n' "$2" "$1"; exit 1; }
}
