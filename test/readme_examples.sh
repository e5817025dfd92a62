#!/bin/sh
# Runs each of README.md's examples in a new project, set up as it says, and compares what the
# example prints with the text below it.
set -e
package=$PWD
folder=$(mktemp -d)
trap 'rm -r "$folder"' EXIT
cd "$folder"

awk '
  /^```stet$/ { file = ++count ".example"; next }
  /^```text$/ { file = count ".expected"; next }
  /^```$/ { file = "" }
  file { print > file }
' "$package/README.md"

stet new user tool empty
cd user
stet add "$package" local/awkward
echo "  may use tasks" >> package.stet

for example in ../*.example; do
  cp "$example" src/main.stet
  stet run src/main.stet > ../printed
  diff "${example%.example}.expected" ../printed
done
