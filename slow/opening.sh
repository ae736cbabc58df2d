#!/bin/sh
# PROGRAM=$PWD/tmp/main slow/opening.sh runs test/opening.py at full size, which takes minutes.
set -eu

here=$(cd "$(dirname "$0")" && pwd)
work=$(mktemp -d)
trap 'rm -r "$work"' EXIT
cd "$work"
"$here/../test/opening.py" --full
