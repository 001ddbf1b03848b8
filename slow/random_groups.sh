#!/bin/sh
# Runs test/largest.py with the groups that are slowest to audit, which takes several minutes.
# Give it the built program's full path, and a free port.
set -e
script="$(cd "$(dirname "$0")/../test" && pwd)/largest.py"
folder="$(mktemp -d)"
trap 'rm -r "$folder"' EXIT
cd "$folder"
PROGRAM="$1" PORT="$2" "$script" --random 499
