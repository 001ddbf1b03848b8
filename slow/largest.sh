#!/bin/sh
# largest.sh PROGRAM PORT [SCRIPT OPTION...]
#
# Runs the scripts in test/ with the options that take too long for the gate. Give it the built
# program's full path and a free port. To run just one script, give its name and options too.
set -e
scripts="$(cd "$(dirname "$0")/../test" && pwd)"
export PROGRAM="$1" PORT="$2"
shift 2

# Each script starts in an empty folder, as it does under `stet test --scripts`.
run() (
  script="$1"
  shift
  folder="$(mktemp -d)"
  trap 'rm -r "$folder"' EXIT
  cd "$folder"
  "$scripts/$script" "$@"
)

if [ $# -gt 0 ]; then
  run "$@"
else
  run largest_matched.py --rounds 3 --latest  # the slowest round of matched lines
  run largest.py --random 499                 # the groups that are slowest to audit
fi
