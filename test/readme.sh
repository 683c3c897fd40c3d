#!/bin/sh
# README.md's example runs as it's shown, and prints what README.md says.
set -eu

. test/helpers/new_importer.sh

# Prints the lines of README.md's block in this language.
block() { sed -n "/^\`\`\`$1\$/,/^\`\`\`\$/p" "$package/README.md" | sed '1d;$d'; }

block stet >src/main.stet
block text >expected.txt
stet run src/main.stet >printed.txt
diff expected.txt printed.txt
