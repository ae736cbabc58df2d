#!/bin/sh
# record.sh PROGRAM FOLDER has this build write the stores that src/store.tests opens. Run it for a
# release that saves something new, with a new FOLDER. Never write over an old one: if its test
# fails, the change would alter or refuse somebody's saved work.
set -eu

program=$1 folder=$2 here=$(dirname "$0")
work=$(mktemp -d)
trap 'rm -r "$work"' EXIT
mkdir "$folder"

# Exit code 1 only means that a request was refused.
play() { "$program" "$@" || [ $? = 1 ]; }

# An empty transaction changes nothing, but enough of them get the journal compacted.
editor=$(head -c 1000 /dev/zero | tr '\0' x)
printf '%s: begin\n%s: abort\n' "$editor" "$editor" > "$work/padding"

for name in cases busy moves unsharing; do
  play "$work/$name" "$here/$name.script" > /dev/null
  cp "$work/$name/journal" "$folder/$name.journal"

  size=0
  while [ "$(wc -c < "$work/$name/journal")" -gt "$size" ]; do
    size=$(wc -c < "$work/$name/journal")
    play "$work/$name" "$work/padding" > /dev/null
  done
  cp "$work/$name/journal" "$folder/$name.snapshot"
done

play "$work/cases" "$here/look.script" > "$folder/look.replies"
