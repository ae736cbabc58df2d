# Notes

## Rules that must always hold
Those on reviewing, waiting and circles apply to each transaction, even between two of one editor's.

1. I never commit on the strength of a draft that has changed or been withdrawn since I read it,
   until I've reviewed it. I'm told and sent back when that happens. I keep my reading if my
   invitation is taken back, and a draft that I move takes along its transaction's readings of
   colleagues' drafts.
2. I never commit before a draft that I have a reading of, even if it's moved or no longer shared.
   If we depend on each other in a circle, we all commit together or none of us does, and only when
   each of us has asked to.
3. I never wait for a draft or a transaction that I don't depend on, directly or indirectly.
4. I never replace a finished entry that I haven't seen. If I've read an entry, I never commit
   together with a replacement for it that I haven't read.
5. Nobody else reads my draft unless I've invited them to it. Only I can take invitations back, and
   only the ones that I name go. Once I'm told that one has gone, that colleague is shown no more of
   the draft's text unless I share it again.
6. I'm sent back only for a reason that I'm told. When I'm told whom I wait for, I'm told which of
   this transaction's drafts they need shared.
7. I have at most one draft of a headword, across all my transactions.
8. After my `move` or `withdraw` is refused, that transaction's next `commit` in that run changes
   nothing.
9. Whatever I've been told is done survives a kill: drafts, invitations given or taken back, who
   read what, and finished entries. After a kill, a moved draft is in just one transaction, with its
   readings and readers.
10. A later build opens my store with all its work, including commits that its own rules would have
    stopped.
11. Slow requests don't leave the store slow to open. One that an earlier build or a kill left slow
    may be slow once more.

## Other rules

### Drafts and entries
- Revisions are numbered across the whole store, in the order that they were written. So a finished
  entry can be replaced by one with a lower number.
- A finished entry can be replaced, but not deleted.
- A draft that's withdrawn and written again is a new one, with no invitations and no readers.
- Headwords have no locks. The first to commit wins, and the other has to review that entry before
  replacing it. If both are in one circle, they're sent back until one withdraws.
- Writing, sharing, unsharing, withdrawing or moving a draft from the wrong transaction is refused
  with where it is. That takes the place of `you have no draft`, so the refusals before that one
  come first.

### Reading and reviewing
- An editor relies on an entry from when `read` or `review` is about to print it, printed or not.
- A read or a review counts only once its text has been printed. After a kill, an editor may be
  asked to repeat one, or get a notice twice. They're also asked to if the draft is committed while
  it's being printed. If their invitation has been taken back since, they have to ask for it first.
- Reading a changed draft again reviews it. One that's gone is only cleared by `review`.
- A draft that's changed and then changed back still has to be reviewed. Writing the text that it
  already has isn't a change.
- If a finished entry that an editor has read is replaced before they commit, they're sent back to
  review it, unless they've already read the replacing draft at the revision that was committed.

### Waiting and circles
- A reader depends on the whole transaction that the draft is in now. They wait for all of it, and
  for whatever it has read.
- A reader can't drop a dependency, except by aborting, or by moving in the draft if it's their own.
  Nothing times out.
- While waiting to commit, an editor can share, unshare, reread, resume or abort, but can't write,
  withdraw, move or read anything new.
- Someone who's sent back has to ask to commit again, even if the review changed nothing.
- A circle that's otherwise ready doesn't commit if a member has read an entry, or read that there's
  none, and hasn't read another member's draft of that headword. The reader is sent back, to read it
  or to ask for it. The author is sent back only if some of those readers aren't invited, and is
  told just their names. Everyone else goes on waiting.
- Whoever is sent back for such an unread draft is told once for each headword, in the order of
  `entries`. That isn't a refusal, and invites nobody. `review` doesn't show the draft, and asking
  again too soon does the same again. If the circle also has two drafts of one headword, only that
  is dealt with this time.
- If one commit frees two groups, either may go first. The other is sent back if that replaces an
  entry that it has read or drafted.

### Invitations
- There's no sign-in. Whoever can run the command on the store can use any name, so invitations keep
  colleagues apart, and not attackers.
- An invitation guards a draft's text, and not that there is one. Gaps in revision numbers show that
  others have written, and rivals in a circle are told who else has drafted their headword.
- An editor counts as invited to their own draft in another of their transactions. Sharing or
  unsharing with themselves, or reading `@` themselves in any other case, is refused as
  `that's your own draft`.
- Taking back an invitation covers all the colleague's transactions. Its notice is dropped if it
  hasn't been printed. Sharing the draft again is a new invitation, with a new notice.
- A refused `unshare` gives what `share` would be refused for, and then all those on the line who
  aren't invited.
- In place of the text of a draft that's no longer shared, `review` tells its reader to ask for it.
  That isn't a refusal.
- The author of such a draft is only told straight after a `waiting for` line that lists its reader,
  even one whose read was never printed, and only if the draft is in the transaction that's waiting.
  There's a line for each draft, in the order of `entries`, which names each editor once. Nobody
  gets a notice or is sent back. A replacement that has yet to be read isn't one to review, so it
  gets no line.

### Moves
- If a draft is moved into a transaction that had read it, and later out again, that transaction
  doesn't wait for it, and isn't sent back by a change to it, until it reads it again.
- A refused move opens no transaction. It gives the first of these: what `withdraw` would be refused
  for, that the destination isn't another of the editor's transactions, that there's something to
  review, that the destination is waiting, that it has something to review, and that the editor has
  too many readings.
- For the limit on readings, each transaction has one reading of each draft or entry that it has
  read or been given by a move. That includes a missing entry, and a draft that's gone and isn't yet
  reviewed.
- Any number of refused moves and withdrawals, for any reasons, get one `commit` refused. Its other
  refusals come first, and don't count as that one. This goes by the transaction's name, so it
  applies even if the transaction wasn't open, or has ended and begun again since.

### Notices and listings
- Notices come with the editor's next request, in whichever run and from whichever transaction. They
  come oldest first, each under its own transaction's name, even if that has ended. Invitations go
  under the plain name. Repeats of one are told once to each transaction.
- A commit's reply has only its own transaction's notices. The others' wait for the next request.
- Entries, `@bruno`, `ask bruno to share it` and `ana must read your inti` name editors, each once.
  Waiting, committing, rivals, `groups` and `history` name transactions, in the order of their text.
- `groups` and `history` are open to everyone, and show no draft's text.
- From what a transaction read, `history` leaves out an entry whose replacing draft it had read and
  which was committed before it, and a draft that was withdrawn.

### Names and texts
- An editor's name is letters, digits, apostrophes, `-`, `_` and `.`, and its case doesn't matter.
  There's no space beside a label's `/`.
- A headword may have spaces, but no `@`. Its case matters, and ñ is the same whether it's typed as
  one character or two. So are U+1FEF and the backtick, and U+1FFD and `´`.
- A text is one line. A tab counts as a space, and other control characters are refused.
- An old reading doesn't keep its spelling in use. If under an earlier build Ana read that `t´anta`
  has no entry, and nobody has drafted it, writing `t´anta` drafts `t'anta` and doesn't send her
  back.
- Any open transaction keeps an earlier build's spelling of its editor's name in use. A label is
  always merged.
- Notices that are left under an earlier build's spelling of a name don't keep it in use. They're
  printed under that spelling the next time that it's typed, and the request is the merged name's.

### The journal
- A bad record at the very end of the journal is dropped with a message, as no second file says how
  much was saved. If there's any sign of a later write, the store is refused and left as it is.
- A run stops with exit code 3 if its journal is removed, or replaced by one that lacks a revision
  or a commit that it has seen. A new run accepts a backup, and starts afresh if there's no journal.
