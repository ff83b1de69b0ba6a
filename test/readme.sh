#!/bin/sh
# Follows README.md as a user would: adds the package to a new program, runs the example there, and
# compares what it prints with the output that's shown. It starts in the package's folder.
set -eu

package=$PWD
program=$(mktemp -d)
trap 'rm -rf "$program"' EXIT

# Prints the code block in this language, and fails unless README.md has exactly one.
block() {
  awk -v fence="\`\`\`$1" '
    /^```/ { inside = ($0 == fence); found += inside; next }
    inside { print }
    END { if (found != 1) { print "README.md needs one " fence " block" > "/dev/stderr"; exit 1 } }
  ' "$package/README.md"
}

cd "$program"
stet new . tool empty
stet add "$package" feed/masonry
block stet > src/main.stet
block text > shown.txt
stet run src/main.stet > printed.txt
diff -u shown.txt printed.txt
