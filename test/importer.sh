#!/bin/sh
# Releases programs that add the package as README.md says. Stet checks generic code again for each
# importer, and not as it does here, so nothing inside the package shows that they can ship.
set -eu

package=$PWD
work=$(mktemp -d)
trap 'rm -rf "$work"' EXIT
stet new "$work/app" tool empty
cd "$work/app"
stet add "$package" local/crashdump

# Releases src/main.stet, and checks the first line that it prints.
expect_release() {
  stet release
  out/main > printed
  first=$(head -n 1 printed)
  [ "$first" = "$1" ] || { echo "expected '$1', but it printed '$first'"; exit 1; }
}

for size in 128 100; do
  echo "README.md's example, with Scratch<$size>"
  awk '/^```$/ { exit } is_code; /^```stet$/ { is_code = 1 }' "$package/README.md" |
    sed "s/Scratch<128>/Scratch<$size>/" > src/main.stet
  grep -q "Scratch<$size>" src/main.stet
  expect_release "200003ff held 7"
done
