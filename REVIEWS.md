# Reviews

## 2027-01-07, at 91f327e (after `unshare`)

### Bugs
**1. After many moves, every later run takes minutes to open the store.** Bruno revises 40,000 of
100,000 entries, and sets half of those drafts aside:
```sh
awk 'BEGIN {
  print "ana: begin"
  for (i = 0; i < 100000; i++) print "ana: write w" i " = a definition of ordinary length"
  print "ana: commit\nbruno: begin"
  for (i = 0; i < 40000; i++) print "bruno: write w" i " = new"
  print "bruno: review"
}' | tmp/main tmp/big > /dev/null
echo 'show w1' | tmp/main tmp/big                                             # 0.08 s
seq -f 'bruno: move w%g @bruno/later' 0 19999 | tmp/main tmp/big > /dev/null  # 161 s
echo 'show w1' | tmp/main tmp/big                                             # 168 s
echo 'show w1' | tmp/main tmp/big                                             # 155 s
```
- Right: the last two `show`s take under a second. README.md allows a few milliseconds for each
  move, but says that opening 500,000 entries takes about half a second.
- Seen: each new run takes as long as all the moves did, whoever starts it. The store was quick
  again only after megabytes of other work. No data was lost.
- With 50,000 entries, 10,000 drafts and 5,000 moves, `show` goes from 0.06 s to 5 s. A run that was
  already open also stalled for 3.5 s while another one started.

### For the owner to decide
Each was seen in the built program. The documents allow or name them, but they could hurt an editor.

1. **`unshare` can strand a colleague who has read the draft** (the open question in NOTES.md). The
   ticket makes her "like anyone who was never invited". But after `ana: read inti @bruno`,
   `bruno: unshare inti @ana` and `bruno: write inti = new`, her `commit` and `move` are refused
   with `you have to review inti @bruno`, which `review` won't let her do. Without Bruno, she can
   only abort and lose her drafts. In a circle he's told just `waiting for ana`, so each waits for
   the other.
2. **So can a read that was never printed.** Send `ana: read inti @bruno` to /dev/full, and then
   unshare. She's stuck in the same way, over a text that she never saw and that hasn't changed.
3. **A draft can be printed after `stopped sharing`.** Ana's `read` was behind 3,000 notices in a
   pipe that nobody was reading. Bruno's `unshare` succeeded, and her run printed the text
   afterward. It was the text from before the `unshare`. NOTES.md excepts this from rule 12.
4. **A name from an earlier build can get past `unshare`.** Under the build at b985098, run
   `chʼaska: begin` (U+02BC). With today's, Bruno shares inti with `@ch'aska`. She can't read it, so
   he shares it with `@chʼaska` too. Later he unshares `@chʼaska`, and changes the text. She's
   refused until her old transaction ends. Then the same typed name means `ch'aska`, and is shown
   the new text. His `status` does still list `@ch'aska`. Rules 12 and 13 pull apart here.
5. **Damage to the journal's end undoes a reported `unshare`.** With its last byte cut off, the next
   run says `dropping an unfinished write`, and Ana reads the draft. That run may be hers, so Bruno
   isn't told. The owner accepted this kind of loss before it could give access back.
6. **A withdrawn draft's invitation is still announced.** Bruno shares inti with Ana, withdraws it,
   writes it again, shares it and unshares it. Her next request still begins with
   `you're invited to read inti @bruno`, from the first draft, and her `read` is refused.

### Tried, with nothing wrong
- `unshare`: the order of refusals, repeated names, a stranger, the wrong transaction, labels,
  mixed apostrophes, invisible characters, and a text that looks like a request.
- 40 random sessions of 2,500 requests, with 813 successful `unshare`s. Each printed the same as one
  script as it did a line at a time across three open runs, and showed no draft to the uninvited.
- 60 rounds of real kills of two simultaneous runs, 18 of them partway through 20,000 `unshare`s.
  Each took back all its invitations or none, lasted once reported, and left no notice behind.
- Two earlier builds on today's stores, which refused them or kept the invitation taken back.
- A store through a link (works), a journal linked from outside its folder (refused), closed and
  full output (exit code 4), and the program piped into itself (exit code 2).
- A commit of 50,000 drafts beside 5,000 open transactions takes 2 s, though so does the next
  opening, as in bug 1.
