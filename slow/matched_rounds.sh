#!/bin/sh
# Runs test/largest_matched.py through its slowest round, which takes over a minute. Give it the
# built program's full path, a free port, and optionally --random N.
set -e
script="$(cd "$(dirname "$0")/../test" && pwd)/largest_matched.py"
folder="$(mktemp -d)"
trap 'rm -r "$folder"' EXIT
cd "$folder"
export PROGRAM="$1" PORT="$2"
shift 2
"$script" --rounds 3 --latest "$@"
