#!/bin/sh
# Runs the built program, $PROGRAM, on a whole dictionary's worth of work.
set -eu

expect() {
  [ "$2" = "$3" ] || { echo "$1: expected '$3', but got '$2'"; exit 1; }
}

# One editor reads 100,000 drafts, all of which then change.
awk 'BEGIN {
  n = 100000
  print "ana: begin\nbruno: begin"
  for (i = 0; i < n; i++) print "ana: write simi" i " = first\nana: share simi" i " @bruno"
  for (i = 0; i < n; i++) print "bruno: read simi" i " @ana"
  for (i = 0; i < n; i++) print "ana: write simi" i " = second"
  print "bruno: review\nbruno: commit\nana: commit"
}' > script
"$PROGRAM" drafts script > out
expect "reviewed drafts" "$(grep -c '^bruno: .* = second$' out)" 100000
expect "last reply" "$(tail -n 1 out)" "ana: that let bruno commit"
echo entries | "$PROGRAM" drafts > out
expect "finished entries" "$(grep -c ' by ana = second$' out)" 100000

# A circle of 1,000 editors.
awk 'BEGIN {
  n = 1000
  for (i = 0; i < n; i++) {
    print "e" i ": begin\ne" i ": write w" i " = text\ne" i ": share w" i " @e" (i + 1) % n
  }
  for (i = 0; i < n; i++) print "e" (i + 1) % n ": read w" i " @e" i
  for (i = 0; i < n; i++) print "e" i ": commit"
}' | "$PROGRAM" circle > out
expect "editors who waited" "$(grep -c ': waiting for ' out)" 999
echo history | "$PROGRAM" circle > out
expect "editors in the one commit" "$(grep -c '^commit 1: ' out)" 1000

# A chain of 1,000 editors, whom the last one's commit frees one after another.
awk 'BEGIN {
  n = 1000
  for (i = 0; i < n; i++) print "e" i ": begin\ne" i ": write w" i " = text"
  for (i = 1; i < n; i++) print "e" i ": share w" i " @e" i - 1 "\ne" i - 1 ": read w" i " @e" i
  for (i = 0; i < n; i++) print "e" i ": commit"
}' | "$PROGRAM" chain > out
expect "editors who waited for the last" "$(grep -c ': waiting for .*e999$' out)" 999
expect "editors who were freed" "$(grep -c '^e999: that let e[0-9]* commit$' out)" 999
expect "last reply" "$(tail -n 1 out)" "e999: that let e0 commit"

# 100,000 open transactions, whose names and headwords all have to be merged.
awk 'BEGIN {
  for (i = 0; i < 100000; i++) print "qʼ" i ": begin\nqʼ" i ": write t´" i " = text"
}' | "$PROGRAM" spellings > out
expect "merged drafts" "$(grep -c "^q'[0-9]*: drafted t'" out)" 100000

# A circle that would replace 100,000 entries which one of its members has read.
awk 'BEGIN {
  print "ana: begin\nana: write wasi = house\nana: share wasi @bruno"
  print "bruno: begin\nbruno: write yaku = water\nbruno: share yaku @ana"
  print "ana: read yaku @bruno\nbruno: read wasi @ana"
  for (i = 0; i < 100000; i++) print "ana: read simi" i "\nbruno: write simi" i " = text"
  print "ana: commit\nbruno: commit\nana: review"
}' | "$PROGRAM" unread > out
expect "drafts to share" "$(grep -c '^bruno: sent back, as ana must read ' out)" 100000
expect "drafts to ask for" "$(grep -c '^ana: notice: sent back, as simi' out)" 100000

# One editor moves 5,000 drafts to a transaction each. All of those then have a notice, and only one
# delays the reader of its draft.
awk 'BEGIN {
  n = 5000
  print "carla: begin\ncarla: write killa = moon\ncarla: share killa @bruno"
  print "bruno: begin\nbruno: read killa @carla"
  for (i = 0; i < n; i++) print "bruno: write simi" i " = text"
  print "bruno: share simi7 @ana\nana: begin\nana: read simi7 @bruno"
  for (i = 0; i < n; i++) print "bruno: move simi" i " @bruno/t" i
  print "carla: write killa = month\nbruno: status\nana: commit"
}' | "$PROGRAM" moves > out
expect "notices" "$(grep -c '^bruno/t[0-9]*: notice: killa @carla has changed' out)" 5000
expect "others that are open" "$(grep '^bruno: also open: ' out | grep -o bruno/t | wc -l)" 5000
expect "last reply" "$(tail -n 1 out)" "ana: waiting for bruno/t7 and carla"
awk 'BEGIN {
  print "carla: commit"
  for (i = 0; i < 5000; i++) print "bruno/t" i ": review\nbruno/t" i ": commit"
  print "entries"
}' | "$PROGRAM" moves > out
expect "finished entries" "$(grep -c '^simi.* by bruno = text$' out)" 5000
expect "who freed the reader" "$(grep ': that let ' out)" "bruno/t7: that let ana commit"

# One editor has 100,000 open transactions, each with a draft.
awk 'BEGIN {
  for (i = 0; i < 100000; i++) print "ana/t" i ": begin\nana/t" i ": write simi" i " = text"
  print "ana/t0: read simi99999 @ana\nana/t0: commit"
}' | "$PROGRAM" labels > out
expect "last reply" "$(tail -n 1 out)" "ana/t0: waiting for ana/t99999"

# An author takes back 100,000 invitations whose notices are waiting, and as many that were used.
# Those drafts then change.
awk 'BEGIN {
  n = 100000
  print "ana: begin\nbruno: begin"
  for (i = 0; i < n; i++) print "ana: write simi" i " = first\nana: share simi" i " @bruno @carla"
  for (i = 0; i < n; i++) print "bruno: read simi" i " @ana\nana: unshare simi" i " @bruno @carla"
  for (i = 0; i < n; i++) print "ana: write simi" i " = second"
  print "bruno: review\ncarla: begin"
}' | "$PROGRAM" unshared > out
expect "drafts that were unshared" "$(grep -c '^ana: stopped sharing ' out)" 100000
expect "drafts that were withheld" "$(grep -c '^bruno: .* is no longer shared ' out)" 100000
expect "texts that got out" "$(grep -c second out)" 0
expect "all that the other was told" "$(grep '^carla: ' out)" "carla: began"

# One line takes back 100,000 invitations to one draft.
awk 'BEGIN {
  printf "ana: begin\nana: write wasi = house\nana: share wasi @bruno"
  for (i = 0; i < 100000; i++) printf " @e%d", i
  printf "\nana: unshare wasi"
  for (i = 0; i < 100000; i++) printf " @e%d", i
  print "\nana: status"
}' | "$PROGRAM" crowd > out
expect "last reply" "$(tail -n 1 out)" "ana: draft wasi r1 @bruno = house"

# An editor redrafts 5,000 entries, and tries to move each draft to a transaction of its own. Each
# move would copy 5,000 readings.
awk 'BEGIN {
  n = 5000
  print "ana: begin"
  for (i = 0; i < n; i++) print "ana: write w" i " = old"
  print "ana: commit\nbruno: begin"
  for (i = 0; i < n; i++) print "bruno: write w" i " = new"
  print "bruno: review"
  for (i = 0; i < n; i++) print "bruno: move w" i " @bruno/t" i
}' | "$PROGRAM" aside > out || [ $? = 1 ]
expect "last move" "$(grep ': moved ' out | tail -n 1)" "bruno: moved w198 to bruno/t198"
expect "first refusal" "$(grep -m 1 ': refused: ' out)" \
  "bruno: refused: you have too many readings to move w199"
expect "refusals" "$(grep -c ': refused: you have too many readings ' out)" 4801

# A later run counts them too. There's room for a move that adds none, and for more after an abort.
"$PROGRAM" aside > out <<'END' || [ $? = 1 ]
bruno: move w199 @bruno/t199
bruno: move w199 @bruno/t0
bruno/t1: abort
bruno: move w200 @bruno/t200
END
expect "later moves" "$(cat out)" "bruno: refused: you have too many readings to move w199
bruno: moved w199 to bruno/t0
bruno/t1: aborted
bruno: moved w200 to bruno/t200"

# An author waits for a reader who needs 100,000 drafts shared again.
printf 'bruno: write wasi = house\nbruno: share wasi @ana\nana: read wasi @bruno\nana: commit\n' |
  "$PROGRAM" unshared > out
expect "drafts to share again" "$(grep -c "^ana: bruno can't review your simi" out)" 100000
