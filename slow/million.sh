#!/bin/sh
# Runs the built program, $PROGRAM, on a million installations of 50 products in 200 subsidiaries.
set -e

large=$(cd "$(dirname "$0")/../test" && pwd)/large.py
folder=$(mktemp -d)
trap 'rm -r "$folder"' EXIT
cd "$folder"
"$large" 1000000 200 50
