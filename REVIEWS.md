# Reviews

## 2027-01-07, at 91f327e (after `unshare`)

### Bugs
**1. After many moves, every later run takes minutes to open the store.** Bruno revises 40,000 of
100,000 entries, and sets half of those drafts aside:
```sh
awk 'BEGIN {
  print "ana: begin"
  for (i = 0; i < 100000; i++) print "ana: write w" i " = a definition of ordinary length"
  print "ana: commit\nbruno: begin"
  for (i = 0; i < 40000; i++) print "bruno: write w" i " = new"
  print "bruno: review"
}' | tmp/main tmp/big > /dev/null
echo 'show w1' | tmp/main tmp/big                                             # 0.08 s
seq -f 'bruno: move w%g @bruno/later' 0 19999 | tmp/main tmp/big > /dev/null  # 161 s
echo 'show w1' | tmp/main tmp/big                                             # 168 s
echo 'show w1' | tmp/main tmp/big                                             # 155 s
```
- Right: the last two `show`s take under a second. README.md allows a few milliseconds for each
  move, but says that opening 500,000 entries takes about half a second.
- Seen: each new run takes as long as all the moves did, whoever starts it. The store was quick
  again only after megabytes of other work. No data was lost.
- With 50,000 entries, 10,000 drafts and 5,000 moves, `show` goes from 0.06 s to 5 s. A run that was
  already open also stalled for 3.5 s while another one started.

### For the owner to decide
Each was seen in the built program. The documents allow or name them, but they could hurt an editor.

1. **`unshare` can strand a colleague who has read the draft** (the open question in NOTES.md). The
   ticket makes her "like anyone who was never invited". But after `ana: read inti @bruno`,
   `bruno: unshare inti @ana` and `bruno: write inti = new`, her `commit` and `move` are refused
   with `you have to review inti @bruno`, which `review` won't let her do. Without Bruno, she can
   only abort and lose her drafts. In a circle he's told just `waiting for ana`, so each waits for
   the other.
2. **So can a read that was never printed.** Send `ana: read inti @bruno` to /dev/full, and then
   unshare. She's stuck in the same way, over a text that she never saw and that hasn't changed.
3. **A draft can be printed after `stopped sharing`.** Ana's `read` was behind 3,000 notices in a
   pipe that nobody was reading. Bruno's `unshare` succeeded, and her run printed the text
   afterward. It was the text from before the `unshare`. NOTES.md excepts this from rule 12.
4. **A name from an earlier build can get past `unshare`.** Under the build at b985098, run
   `chʼaska: begin` (U+02BC). With today's, Bruno shares inti with `@ch'aska`. She can't read it, so
   he shares it with `@chʼaska` too. Later he unshares `@chʼaska`, and changes the text. She's
   refused until her old transaction ends. Then the same typed name means `ch'aska`, and is shown
   the new text. His `status` does still list `@ch'aska`. Rules 12 and 13 pull apart here.
5. **Damage to the journal's end undoes a reported `unshare`.** With its last byte cut off, the next
   run says `dropping an unfinished write`, and Ana reads the draft. That run may be hers, so Bruno
   isn't told. The owner accepted this kind of loss before it could give access back.
6. **A withdrawn draft's invitation is still announced.** Bruno shares inti with Ana, withdraws it,
   writes it again, shares it and unshares it. Her next request still begins with
   `you're invited to read inti @bruno`, from the first draft, and her `read` is refused.

### Tried, with nothing wrong
- `unshare`: the order of refusals, repeated names, a stranger, the wrong transaction, labels,
  mixed apostrophes, invisible characters, and a text that looks like a request.
- 40 random sessions of 2,500 requests, with 813 successful `unshare`s. Each printed the same as one
  script as it did a line at a time across three open runs, and showed no draft to the uninvited.
- 60 rounds of real kills of two simultaneous runs, 18 of them partway through 20,000 `unshare`s.
  Each took back all its invitations or none, lasted once reported, and left no notice behind.
- Two earlier builds on today's stores, which refused them or kept the invitation taken back.
- A store through a link (works), a journal linked from outside its folder (refused), closed and
  full output (exit code 4), and the program piped into itself (exit code 2).
- A commit of 50,000 drafts beside 5,000 open transactions takes 2 s, though so does the next
  opening, as in bug 1.

## 2027-01-07, at 310f746 (labels, scripts and the store)

This looked where the review above didn't. It found no wrong answer and no lost data, apart from the
gaps that are listed for the owner.

### Bugs
**1. A dictionary of 5,000 words takes 4 GB to open, once its revised drafts are each set aside.**
Bruno revises every entry, and moves each draft to a transaction of its own:
```sh
awk 'BEGIN {
  print "ana: begin"
  for (i = 0; i < 5000; i++) print "ana: write w" i " = old"
  print "ana: commit\nbruno: begin"
  for (i = 0; i < 5000; i++) print "bruno: write w" i " = new"
  print "bruno: review"
  for (i = 0; i < 5000; i++) print "bruno: move w" i " @bruno/t" i
}' | tmp/main tmp/aside > /dev/null
echo 'show w1' | tmp/main tmp/aside                       # 4,189 MB
(ulimit -d 2000000; echo 'show w1' | tmp/main tmp/aside)  # out of memory, exit code 102
```
- Right: `show` prints the entry, in megabytes of memory. The script takes 13 MB without its moves.
  The ticket for labels says that Bruno "may have thousands". It also gives each transaction the
  old one's readings, but README.md's only cost for a move is a few milliseconds.
- Seen: every later run needs the 4 GB, whoever starts it. With 2 GB, even `bruno/t1: abort` ends
  with `The program ran out of memory`, so there's no way back. 1,000 words take 111 MB.
- Finishing the work doesn't cure it. A `review` and a `commit` for each of the 5,000 took 8 GB and
  printed 1.3 GB. The journal was then over 350 MB, and `show` still needed 2.2 GB.

**2. One `commit` that frees many waiting transactions shuts everyone out for minutes.**
```sh
awk 'BEGIN {
  print "carla: begin\ncarla: write killa = moon\ncarla: share killa @bruno"
  print "bruno: begin\nbruno: read killa @carla"
  for (i = 0; i < 60000; i++)
    print "bruno: write w" i " = new\nbruno: move w" i " @bruno/t" i "\nbruno/t" i ": commit"
}' | tmp/main tmp/queue > /dev/null                    # 284 s, which is 5 ms for each commit
echo 'carla: commit' | tmp/main tmp/queue > /dev/null  # 207 s
```
- Right: seconds at most. README.md says that a commit takes a few milliseconds when tens of
  thousands are open. 100,000 commits with nobody waiting take 0.4 s in all.
- Seen: a `show` in another run took 164 s meanwhile, and the next opening took 48 s. The machine
  had other work for some of that time. It takes 31 s with 30,000 waiting, and 0.7 s with 5,000.
- README.md names no such cost for `write`, but changing a draft also slows as more transactions
  are open. With 100,000 that each have a reading and a draft, writing those took 0.6 s, changing
  them 77 s, and the next opening 43 s. So the earlier review's bug 1 doesn't need any moves.

### For the owner to decide
Each was seen in the built program. The documents allow them, but they could hurt an editor.

1. **A refused `move` lets the next line publish the draft that was to be set aside.** Bruno's script
   has `bruno: move inti @later`, for `@bruno/later`, and then `bruno: commit`. The move is refused,
   the script goes on, and the unfinished inti becomes an entry, which can't be deleted.
2. **A `=` in a headword overwrites another draft.** Linguists mark clitics that way. After
   `ana: write wasi = house`, `ana: write wasi=mi = it is a house` replies `drafted wasi r2`. Her
   draft of wasi is now `mi = it is a house`, and no request shows the earlier text.
3. **A backup that lacks only a reading is accepted under an open run.** Back up the journal, run
   `ana: read inti @bruno`, and put the backup in its place. In that same run, Bruno then withdraws
   inti and Ana commits, with no notice or review. README.md does say to end every run first.
4. **A script that's cut short has its last part of a line carried out.** Without its last four
   bytes, `bruno: share inti @anabel` shares the draft with Ana, and the exit code is 0.
5. **A script with bare CRs for line ends does nothing if it begins with a comment.** It prints
   nothing, saves none of its work, and exits with 0. Without the comment, it's a bad line.
6. **Other look-alike apostrophes still make twin entries.** With `t'anta` finished, `tʻanta`
   (U+02BB) and `t′anta` (U+2032) were committed beside it, with no review.

### Tried, with nothing wrong
- 300 random sessions of 3,000 requests, against a separate checker that reads only the replies.
  Nobody committed on a stale reading, or waited for someone whom they didn't depend on. There were
  37,000 commits and 427 moves, though only 88 of the commits were circles.
- Six simultaneous runs, with and without labels, adding one to the same entry 3,000 times while the
  journal was being rewritten. No update was lost.
- 25 real kills, 23 of them during a rewrite of the journal, and five limits on its size. Every
  reported commit was there afterward.
- A small journal cut at each byte, and with each byte changed or removed. Each did as README.md
  says, and a refused one was left as it was.
- The store's folder moved, removed, restored, copied or relinked under an open run. A store inside
  another, as `.`, or with a name that isn't UTF-8. Closed standard input and standard error.
- Scripts from a named pipe, from `<(…)`, from inside the store, and with a BOM and CR LF. 6,000
  lines of odd Unicode, with no panic, and each headword that was drafted could be typed as printed.
- 25 random sessions that mix an earlier build's spellings with labels and moves. Each printed the
  same as one script as it did with a run for each line.
- A text of 50 MB, `groups` on a chain of 100,000, and withdrawing 100,000 drafts that had been
  read, each in under a second. A circle of 4,000 commits in 5 s, but takes 1.4 GB.
