#!/bin/sh
# A .stet script isn't optimized, and this one would take over a minute. So this builds it first.
set -e
folder=$(mktemp -d)
trap 'rm -r "$folder"' EXIT
stet build bench/default_memory.stet -o "$folder/default_memory"
"$folder/default_memory"
