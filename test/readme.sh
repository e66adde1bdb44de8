#!/bin/sh
# Follows README.md as a new user would: adds the package to a new project, and releases the example.
set -e
. test/support/importer.sh

sed -n '/^```stet$/,/^```$/p' "$package/README.md" | grep -v '^```' | release

out/main > printed
diff - printed <<END
name, price, tax, weight
4 orderings of ([name price tax] weight)
name, price, tax, weight
weight, name, price, tax
tax, price, name, weight
weight, tax, price, name
the group can't be kept together along with the earlier groups
1 billing [price, tax]
2 (no name) [name, price]
group 3 gives (name [weight price tax])
(name (price weight))
END
