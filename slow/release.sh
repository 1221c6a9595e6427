#!/bin/sh
# Releases a program that imports the package, which needs the package's guards to be proved.
set -eu

package=$PWD
project=$(mktemp -d)
trap 'rm -rf "$project"' EXIT
cd "$project"
stet new . tool empty >/dev/null
stet add "$package" factory/tokenbus >/dev/null

sed 's#\.\./tokenbus#factory/tokenbus#' "$package/bench/main.stet" >src/main.stet
stet needs --fix >/dev/null
stet release
