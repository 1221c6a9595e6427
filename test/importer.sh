#!/bin/sh
# Uses the package from a new project, as README.md says to.
set -eu

package=$PWD
project=$(mktemp -d)
trap 'rm -rf "$project"' EXIT
cd "$project"
stet new . tool empty >/dev/null
stet add "$package" factory/tokenbus >/dev/null

expect_no_warning_in_package() {
  stet check -v >check.log 2>&1 || { cat check.log; exit 1; }
  if grep '^deps/.*: warning:' check.log; then exit 1; fi
}

sed -n '/^```stet$/,/^```$/p' "$package/README.md" | grep -v '^```' >src/main.stet
stet run src/main.stet >printed
printf '2 got stop\n2 got sash;oak;1180 mm\n' | diff - printed
expect_no_warning_in_package
