#!/bin/sh
# A .stet script isn't optimized, and a million of its frames don't fit on the stack. So this builds
# the program as a user would.
set -e
folder=$(mktemp -d)
trap 'rm -r "$folder"' EXIT
stet build bench/deep_recursion.stet -o "$folder/deep_recursion"
"$folder/deep_recursion"
