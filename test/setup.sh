# What the scripts here share. Each tries the package from outside, as a user would.
set -eu

package=$PWD

# `enter_project STARTER` makes a project that adds the package, and goes there. It's removed when
# the script ends.
enter_project() {
  work=$(mktemp -d)
  trap 'rm -rf "$work"' EXIT
  cd "$work"
  stet new user "$1" empty
  cd user
  stet add "$package" local/crashdump
}

# `readme_example NAME` prints the example in README.md whose opening fence ends with file=NAME. It
# fails unless there's exactly one.
readme_example() {
  awk -v label="file=$1" '
    /^```/ { is_wanted = $2 == label; found += is_wanted; next }
    is_wanted
    END { exit found != 1 }
  ' "$package/README.md" || { echo "README.md needs one example with file=$1" >&2; return 1; }
}

# `with_scratch SIZE NAME` prints that example with another size of Scratch.
with_scratch() {
  example=$(readme_example "$2")
  case $example in
    *"Scratch<128>"*) printf '%s\n' "$example" | sed "s/Scratch<128>/Scratch<$1>/" ;;
    *) echo "$2 has no Scratch<128> to change" >&2; return 1 ;;
  esac
}
