#!/bin/sh
# Another program has to be able to add the library, and run the README's example.
set -e

project=$(cd "$(dirname "$0")/.." && pwd)
folder=$(mktemp -d)
trap 'rm -rf "$folder"' EXIT
stet new "$folder/caller" tool empty
cd "$folder/caller"
stet add "$project" acme/coverage
sed -n '/^```stet$/,/^```$/p' "$project/README.md" | grep -v '^```' > src/main.stet
[ "$(stet run src/main.stet)" = "Austin owes Berlin 900.00
Austin has 1 installed
Berlin has 0 installed" ]
