#!/bin/sh
# Follows README.md as a new user would: adds the package to a new project, and releases the example.
set -e
. test/support/importer.sh

# Prints README.md's block of code in this language.
block() { sed -n '/^```'"$1"'$/,/^```$/p' "$package/README.md" | grep -v '^```'; }

block stet | release
block text > expected
out/main > printed
diff expected printed
stet run > printed
diff expected printed
