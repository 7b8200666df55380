#!/bin/sh
# Another project has to be able to add the package. That proves its guards again with fewer of its
# claims, so it can fail where `stet prove` passes. Run this from the package's top. It's slow.
set -eu
package=$PWD
folder=$(mktemp -d)
trap 'rm -rf "$folder"' EXIT

cd "$folder"
head -n 1 "$package/package.stet" > package.stet
stet add "$package" county/titleroot
